// Hops, and the one-way links that they're made of.
import ./channels { Bandwidth, Channel, Frequency }
import ./geometry { Position }
import ./power { Power, decibels }

pub type Name = Text where not it.is_blank(), "can't be blank"

// These ranges are wider than any radio's, and keep every power in the screen finite.
pub type Dbm = F64 where -100.0 <= it <= 100.0, "must be from -100 to 100"
pub type NoiseFigure = F64 where 0.0 <= it <= 100.0, "must be from 0 to 100"

// At 290 K.
const thermal_noise_dbm_per_hertz = -173.975

pub data Station { site: Name, position: Position, model: Name }
pub data Transmitter { frequency: Frequency, power_dbm: Dbm }

// An end with no transmitter only receives.
pub data End { station: Station, transmitter: Transmitter? }

pub data Hop { id: Name, a: End, b: End, bandwidth: Bandwidth, noise_figure_db: NoiseFigure }
  where a.station.site != b.station.site

// One direction of a hop: a transmitter, and the receiver that it's meant for. Their antennas point
// at each other.
pub data Link {
  hop: Name,
  from: Station,
  to: Station,
  channel: Channel,
  power_dbm: Dbm,
  noise_figure_db: NoiseFigure,
}

pub fn Link.noise(self) -> Power {
  bandwidth_db = decibels(F64(@channel.width.units))
  Power.of_dbm(thermal_noise_dbm_per_hertz + bandwidth_db + @noise_figure_db)
}

// The screen sees only links, and they come in the order of their sites' names. So nothing after
// this can tell which end was listed first.
pub fn Hop.links(self) -> List<Link> {
  claim result.size == [@a, @b].count(end => end.transmitter is not none)
  claim every link in result { link.hop == @id }

  // Each transmitter has a link to the other end, and there are no other links.
  claim if @a.transmitter is not none {
    any link in result { @sends(link, from: @a, to: @b) }
  }

  claim if @b.transmitter is not none {
    any link in result { @sends(link, from: @b, to: @a) }
  }

  claim every link in result {
    @sends(link, from: @a, to: @b) or @sends(link, from: @b, to: @a)
  }

  (first, second) = if @a.station.site < @b.station.site { (@a, @b) } else { (@b, @a) }
  var links = List<Link>()
  if @link(from: second, to: first) is some(link) { links.push(link) }
  if @link(from: first, to: second) is some(link) { links.push(link) }
  links
}

// Returns a region's links, by hop and then by the receiver's site. Sorting keeps the order of the
// rows from changing a sum's rounding, or the order of a tie.
pub fn sorted_links(all: [Hop]) -> List<Link> {
  claim every hop in all {
    every link in hop.links() { result.count_of(link) > 0 }
  }

  claim every link in result {
    any hop in all { hop.id == link.hop and hop.links().count_of(link) > 0 }
  }

  all.sorted_by(hop => hop.id[..]).flat_map(hop => hop.links())
}

// The link carries `from`'s own frequency and power to `to`, with the hop's bandwidth and noise.
spec fn Hop.sends(self, link: Link, from: End, to: End) -> Bool {
  from.transmitter is some(transmitter)
    and identical(link.from, from.station)
    and identical(link.to, to.station)
    and link.channel.center == transmitter.frequency
    and link.power_dbm == transmitter.power_dbm
    and link.channel.width == @bandwidth
    and link.noise_figure_db == @noise_figure_db
}

pub proof fn order_of_ends_is_ignored(hop: Hop) {
  claim identical(hop.links(), Hop { ..hop, a: hop.b, b: hop.a }.links())
}

fn Hop.link(self, from: End, to: End) -> Link? {
  transmitter = try from.transmitter
  Link {
    hop: @id,
    from: from.station,
    to: to.station,
    channel: Channel { center: transmitter.frequency, width: @bandwidth },
    power_dbm: transmitter.power_dbm,
    noise_figure_db: @noise_figure_db,
  }
}
