fn end(site: Name, longitude: geometry.Longitude, transmitter: Transmitter?) -> End {
  End {
    station: Station { site, position: Position(50.0, longitude, 100.0), model: "dish" },
    transmitter,
  }
}

fn hop(a: End, b: End) -> Hop { Hop { id: "H1", a, b, bandwidth: 28, noise_figure_db: 4.0 } }

test "each end listens on the frequency that the other sends" {
  links = hop(
    end("Mill", 8.0, Transmitter { frequency: 7100, power_dbm: 20.0 }),
    end("Farm", 8.1, Transmitter { frequency: 7300, power_dbm: 23.0 }),
  ).links()
  expect links.map(
    link => "{link.from.site} to {link.to.site}, {link.channel.center}, {link.power_dbm}"
  ) == ["Mill to Farm, 7100.000000, 20", "Farm to Mill, 7300.000000, 23"]
}

test "a one-way hop has one link" {
  sender = end("Mill", 8.0, Transmitter { frequency: 7100, power_dbm: 20.0 })
  [link] = hop(end("Farm", 8.1, none), sender).links() else panic("expected one link")
  expect link.from.site == "Mill" and link.to.site == "Farm"

  // That's -114 dBm in 1 MHz, 14.5 dB more in 28 MHz, and the noise figure.
  expect link.noise().dbm().is_near(-95.5, 0.01)
}

test "a receiver's noise is above 0 and finite, as the proofs suppose" (link: Link) {
  expect 0.0 < link.noise().milliwatts < F64.infinity()
}
