// Rounding both points to centimeters can change a distance by nearly 2 cm.
fn are_apart(a: Point, b: Point, meters: F64) -> Bool {
  (F64(a.squared_distance(b)).sqrt() / 100.0 - meters).abs() < 0.02
}

// The expected values come from the published lengths of a degree on WGS 84.
test "a thousandth of a degree has its known length" {
  expect are_apart(Point.at(0.0, 0.0), Point.at(0.001, 0.0), 110.574)
  expect are_apart(Point.at(0.0, 0.0), Point.at(0.0, 0.001), 111.320)
  expect are_apart(Point.at(45.0, -93.0), Point.at(45.001, -93.0), 111.132)
  expect are_apart(Point.at(45.0, -93.0), Point.at(45.0, -93.001), 78.847)
  expect are_apart(Point.at(-60.0, 25.0), Point.at(-60.001, 25.0), 111.412)
  expect are_apart(Point.at(-60.0, 25.0), Point.at(-60.0, 25.001), 55.800)
}

test "distances cross the 180th meridian and the poles" {
  expect are_apart(Point.at(0.0, 179.9995), Point.at(0.0, -179.9995), 111.320)
  expect are_apart(Point.at(89.9995, 0.0), Point.at(89.9995, 180.0), 111.694)
  expect Point.at(-90.0, 10.0) == Point.at(-90.0, -70.0)
}

test "every latitude and longitude is on the earth's surface" (lat: Latitude, lon: Longitude) {
  center = Point { x: 0, y: 0, z: 0 }
  expect Point.at(lat, lon).is_within(length(6_378_138.0), center)
  expect not Point.at(lat, lon).is_within(length(6_356_751.0), center)
}

test "a point at exactly the distance is within it" {
  corner = Point { x: 200, y: 300, z: 600 }
  expect corner.is_within(700, Point { x: 0, y: 0, z: 0 })
  expect not corner.is_within(699, Point { x: 0, y: 0, z: 0 })
}

expect length(0.0) == 0 and length(12.34) == 1234 and length(10_000_000.0) == 1_000_000_000
