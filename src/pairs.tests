import ./samples { links_of }

// West sends east along the equator, to a receiver 1,113 m away.
const victim_row = "V,28,4,West,0,0,50,dish,7000,20,East,0,0.01,50,dish,,"

test "free-space loss matches the textbook figure" {
  // That's 92.45 + 20 log GHz + 20 log km.
  expect free_space_loss_db(1000.0, 1e9).is_near(92.45, 0.005)
  expect free_space_loss_db(50_000.0, 6e9).is_near(141.99, 0.005)
}

test "a hop that sends both ways on one channel isn't its own interferer" {
  links = links_of([
    "Own,28,4,A,0,0,50,dish,7000,20,B,0,0.1,50,dish,7000,20",
    "Adjacent,28,4,C,1,0,50,dish,7028,20,D,1,0.1,50,dish,,",
    "Overlapping,28,4,E,2,0,50,dish,7027,20,F,2,0.1,50,dish,,",
  ])
  expect interferers(links[each(0, 1)], links) == [3]
}

test "each angle is measured from its own antenna's aim" {
  // The source is north of the receiver, and points southwest.
  links = links_of([victim_row, "S,28,4,North,0.01,0.01,50,dish,7000,20,Far,0,0,50,dish,,"])
  line = path(source: links[1], victim: links[0])
  expect line.meters.is_near(1105.75, 0.01)
  expect line.transmit_angle.is_near(45.19, 0.01)
  expect line.receive_angle.is_near(90.0, 0.01)
}

test "a transmitter in the receiver's place is on both axes, from either side of the date line" {
  links = links_of([
    "V,28,4,A,10,179.9,50,dish,7000,20,Mast,10,180,50,dish,,",
    "S,28,4,Mast,10,-180,50,dish,7000,20,C,10.1,-179.9,50,dish,,",
  ])
  expect path(source: links[1], victim: links[0])
    == InterferencePath { meters: 0.0, transmit_angle: 0.0, receive_angle: 0.0 }
}

test "the power that arrives counts the gains, the loss and the overlap" {
  links = links_of([victim_row, "S,10,4,A,1,0,50,dish,7014,30,B,1,1,50,dish,,"])

  // 30 dBm, 25 dBi, 129.37 dB of loss, and half of the channel.
  expect received_power(links[1], links[0], 10_000.0, 25.0).dbm().is_near(-77.38, 0.005)
}

test "at close range, no more arrives than was sent" {
  links = links_of([victim_row, "S,28,4,A,1,0,50,dish,7000,30,B,1,1,50,dish,,"])
  expect received_power(links[1], links[0], each(0.0, 1e-9, 5.0), 80.0).milliwatts == 1000.0
}

// A table may hold any finite discrimination, and two huge ones add up to infinity.
test "endless discrimination at no distance is the worst case, and doesn't end the screen" {
  links = links_of([victim_row, "S,28,4,A,1,0,50,dish,7000,30,B,1,1,50,dish,,"])
  expect received_power(links[1], links[0], 0.0, -F64.infinity()).milliwatts == 1000.0
  expect received_power(links[1], links[0], 5.0, -F64.infinity()).milliwatts == 0.0
}

test "no more ever arrives than was sent" (source: Link, meters: F64, gains_dbi: F64) {
  expect received_power(source, source, meters, gains_dbi).milliwatts
    <= Power.of_dbm(source.power_dbm).milliwatts
}
