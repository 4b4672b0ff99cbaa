test "channels that only touch don't overlap" {
  channel = Channel { center: 5945.2, width: 29.65 }
  expect not channel.overlaps(Channel { center: 5974.85, width: 29.65 })
  expect not channel.overlaps(Channel { center: 5915.55, width: 29.65 })
  expect channel.overlaps(Channel { center: 5974.849999, width: 29.65 })
}

test "a receiver takes in the part of a transmitter's channel that's inside its own" {
  wide = Channel { center: 7000, width: 28 }
  narrow = Channel { center: 7003.5, width: 7 }
  expect wide.share_inside(wide) == 1.0
  expect wide.share_inside(Channel { center: 7014, width: 28 }) == 0.5
  expect wide.share_inside(narrow) == 0.25
  expect narrow.share_inside(wide) == 1.0
}

test "a share is more than nothing, and at most everything" (a: Channel, b: Channel) {
  if a.overlaps(b) { expect 0.0 < a.share_inside(b) <= 1.0 }
}
