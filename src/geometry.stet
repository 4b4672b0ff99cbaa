// Positions of antennas, and the distances and angles between them.

pub type Latitude = F64 where -90.0 <= it <= 90.0, "must be from -90 to 90"
pub type Longitude = F64 where -180.0 <= it <= 180.0, "must be from -180 to 180"

// Meters above sea level, from below the lowest land to the edge of space.
pub type Height = F64 where -1000.0 <= it <= 100_000.0, "must be from -1000 to 100000"

// Degrees away from the direction in which an antenna points.
pub type OffAxisAngle = F64 where 0.0 <= it <= 180.0

// The WGS 84 ellipsoid.
const equatorial_radius_m = 6_378_137.0
const eccentricity_squared = 6.69437999014e-3

// Meters from the center of the Earth. With these axes, a path may cross a pole or the date line.
pub type Position { x: F64, y: F64, z: F64 }

type Vector { x: F64, y: F64, z: F64 }

pub fn Position.new(latitude: Latitude, longitude: Longitude, height: Height) -> Position {
  // A place on the date line or at a pole has several longitudes, which would round differently.
  meridian = if longitude == -180.0 or latitude.abs() == 90.0 { 180.0 } else { longitude }
  north = latitude.to_radians()
  east = meridian.to_radians()
  radius = equatorial_radius_m / (1.0 - eccentricity_squared * north.sin() * north.sin()).sqrt()
  from_axis = (radius + height) * north.cos()
  Position {
    x: from_axis * east.cos(),
    y: from_axis * east.sin(),
    z: (radius * (1.0 - eccentricity_squared) + height) * north.sin(),
  }
}

pub fn Position.meters_to(self, other: Position) -> F64 { @toward(other).length() }

// Returns how far `target` is off the axis of an antenna that stands at `antenna` and points at
// `aim`. A target at the antenna's own position has no direction, and gets the worst case, 0.
pub fn off_axis_angle(antenna: Position, aim: Position, target: Position) -> OffAxisAngle {
  // The check on the result's type never fails.
  claim never panics

  degrees = antenna.toward(aim).degrees_from(antenna.toward(target))

  // The prover can't follow atan2, so it's these limits that prove the range. The tests show that
  // they change nothing. A NaN would get the worst case, rather than end a night's screen.
  degrees.max_ignoring_nan(0.0).min_ignoring_nan(180.0)
}

fn Position.toward(self, other: Position) -> Vector {
  Vector { x: other.x - @x, y: other.y - @y, z: other.z - @z }
}

fn Vector.dot(self, other: Vector) -> F64 { @x * other.x + @y * other.y + @z * other.z }

fn Vector.cross(self, other: Vector) -> Vector {
  Vector {
    x: @y * other.z - @z * other.y,
    y: @z * other.x - @x * other.z,
    z: @x * other.y - @y * other.x,
  }
}

fn Vector.length(self) -> F64 { @dot(self).sqrt() }

fn Vector.degrees_from(self, other: Vector) -> F64 {
  along = @dot(other)

  // The arccosine of the dot product would be inexact near the axis, where a pattern is steepest.
  // Working from the acute angle keeps rounding from taking the result past 180.
  acute = @cross(other).length().atan2(along.abs()).to_degrees()
  if along < 0.0 { 180.0 - acute } else { acute }
}
