type Place { latitude: Latitude, longitude: Longitude, height: Height }

fn Place.position(self) -> Position { Position(@latitude, @longitude, @height) }

test "distances match the published lengths of a degree" {
  origin = Position(0.0, 0.0, 0.0)
  expect origin.meters_to(Position(0.0, 0.01, 0.0)).is_near(1113.19, 0.01)
  expect origin.meters_to(Position(0.01, 0.0, 0.0)).is_near(1105.74, 0.01)
  expect Position(60.0, 5.0, 0.0).meters_to(Position(60.0, 5.01, 0.0)).is_near(558.0, 0.01)
  expect origin.meters_to(Position(0.0, 0.0, 30.0)).is_near(30.0, 1e-6)
}

test "an antenna that points north has targets ahead, beside, above and behind it" {
  antenna = Position(50.0, 8.0, 100.0)
  north = Position(50.001, 8.0, 100.0)
  expect off_axis_angle(antenna, north, north) == 0.0
  expect off_axis_angle(antenna, north, Position(50.0, 8.001, 100.0)).is_near(90.0, 0.01)
  expect off_axis_angle(antenna, north, Position(50.0, 7.999, 100.0)).is_near(90.0, 0.01)
  expect off_axis_angle(antenna, north, Position(50.0, 8.0, 110.0)).is_near(90.0, 0.01)
  expect off_axis_angle(antenna, north, Position(49.999, 8.0, 100.0)).is_near(180.0, 0.01)
}

test "a hop may cross the date line" {
  antenna = Position(0.0, 179.999, 0.0)
  aim = Position(0.0, -179.999, 0.0)
  expect antenna.meters_to(aim).is_near(222.64, 0.01)
  expect off_axis_angle(antenna, aim, Position(0.0, -179.99, 0.0)) < 0.01
}

test "a place has one position, however it's written" (place: Place, longitude: Longitude) {
  expect Position(place.latitude, -180.0, place.height)
    == Position(place.latitude, 180.0, place.height)
  for pole in [-90.0, 90.0] {
    expect Position(pole, place.longitude, place.height) == Position(pole, longitude, place.height)
  }
}

test "a target at the antenna itself is on its axis" (antenna: Place, aim: Place) {
  expect off_axis_angle(antenna.position(), aim.position(), antenna.position()) == 0.0
}

test "an angle is in range, and is the same from either ray" (antenna: Place, a: Place, b: Place) {
  angle = off_axis_angle(antenna.position(), a.position(), b.position())
  expect 0.0 <= angle <= 180.0
  expect angle == off_axis_angle(antenna.position(), b.position(), a.position())
}

test "the angles of a triangle add up to 180 degrees" (first: Place, second: Place, third: Place) {
  (a, b, c) = (first.position(), second.position(), third.position())
  if a.meters_to(b) < 1.0 or b.meters_to(c) < 1.0 or c.meters_to(a) < 1.0 { return }
  total = off_axis_angle(a, b, c) + off_axis_angle(b, c, a) + off_axis_angle(c, a, b)
  expect total.is_near(180.0, 1e-6)
}

fn is_within_limits(antenna: Position, aim: Position, target: Position) -> Bool {
  degrees = antenna.toward(aim).degrees_from(antenna.toward(target))
  0.0 <= degrees <= 180.0 and off_axis_angle(antenna, aim, target) == degrees
}

test "the limits on an angle hide no error" (antenna: Place, aim: Place, target: Place) {
  expect is_within_limits(antenna.position(), aim.position(), target.position())
}

test "nor do they at a pole, on the date line, through the Earth or a hair's breadth away" {
  var corners = List<Position>()
  for latitude in [-90.0, 0.0, 1e-300, 90.0] {
    for longitude in [-180.0, 0.0, 1e-300, 180.0] {
      for height in [-1000.0, 100_000.0] { corners.push(Position(latitude, longitude, height)) }
    }
  }

  for antenna in corners {
    for aim in corners {
      expect corners.all(target => is_within_limits(antenna, aim, target))
    }
  }
}

test "an angle that can't be worked out is taken to be on the axis" {
  broken = Position { x: F64.nan(), y: 0.0, z: 0.0 }
  expect off_axis_angle(Position(0.0, 0.0, 0.0), Position(0.0, 1.0, 0.0), broken) == 0.0
}
