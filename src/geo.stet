// Places on the ground, and the distances between them.
//
// A place is kept as whole centimeters from the center of the earth. So distances compare exactly,
// and the poles and the 180th meridian need no special cases.

// A distance in centimeters. 10,000 km is the most for which a sum of three can still be squared.
pub type Length = Int where 0 <= it <= 1_000_000_000

pub type Meters = F64 where 0.0 <= it <= 10_000_000.0, "must be 0 to 10000000 meters"
pub type Latitude = F64 where -90.0 <= it <= 90.0, "must be -90 to 90"
pub type Longitude = F64 where -180.0 <= it <= 180.0, "must be -180 to 180"

// The earth's shape by WGS 84, which GPS uses.
const equator_radius_cm = 637_813_700.0
const eccentricity_squared = 0.00669437999014

pub type Coordinate = Int where -640_000_000 <= it <= 640_000_000
pub data Point { x: Coordinate, y: Coordinate, z: Coordinate }

pub fn length(meters: Meters) -> Length {
  (meters * 100.0).round().to_int(0, 1_000_000_000) else panic("Meters has the range of a Length")
}

pub fn Point.at(latitude: Latitude, longitude: Longitude) -> Point {
  north = latitude.to_radians()
  east = longitude.to_radians()
  curvature_radius = equator_radius_cm / (1.0 - eccentricity_squared * north.sin().powi(2)).sqrt()
  from_axis = curvature_radius * north.cos()
  Point {
    x: coordinate(from_axis * east.cos()),
    y: coordinate(from_axis * east.sin()),
    z: coordinate(curvature_radius * (1.0 - eccentricity_squared) * north.sin()),
  }
}

fn coordinate(centimeters: F64) -> Coordinate {
  centimeters.round().to_int(-640_000_000, 640_000_000) else panic("the point is on the earth")
}

// This measures a straight line, which over 10 km is a millimeter shorter than the ground.
pub fn Point.squared_distance(self, other: Point) -> Int {
  dx = @x - other.x
  dy = @y - other.y
  dz = @z - other.z
  dx * dx + dy * dy + dz * dz
}

pub fn Point.is_within(self, centimeters: Int, other: Point) -> Bool {
  require 0 <= centimeters <= 3_000_000_000

  @squared_distance(other) <= centimeters * centimeters
}
