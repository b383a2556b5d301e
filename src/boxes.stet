// The cubes that an octree divides space into, and the bounds that let a search skip them.
import ./geo { Point }
import ./rules { are_within }

// The width of a cube in centimeters. The widest is more than the earth's radius.
pub const widest_cube = 1 << 30
pub type Width = Int where 1 <= it <= widest_cube
pub type Cube = (Int, Int, Int)

pub fn cube_at(point: Point, width: Width) -> Cube {
  (point.x.floor_div(width), point.y.floor_div(width), point.z.floor_div(width))
}

// A box whose edges run along the axes.
pub data Bounds { low: Point, high: Point }

pub spec fn Bounds.holds(self, point: Point) -> Bool {
  @low.x <= point.x <= @high.x and @low.y <= point.y <= @high.y and @low.z <= point.z <= @high.z
}

pub fn Bounds.including(self, point: Point) -> Bounds {
  Bounds {
    low: Point { x: min(@low.x, point.x), y: min(@low.y, point.y), z: min(@low.z, point.z) },
    high: Point { x: max(@high.x, point.x), y: max(@high.y, point.y), z: max(@high.z, point.z) },
  }
}

pub fn Bounds.is_within(self, radius: Int, place: Point) -> Bool {
  require 0 <= radius <= 3_000_000_000
  claim every point: Point {
    if @holds(point) and are_within(radius, place, point) { result }
  }

  nearest = Point {
    x: max(@low.x, min(place.x, @high.x)),
    y: max(@low.y, min(place.y, @high.y)),
    z: max(@low.z, min(place.z, @high.z)),
  }

  place.is_within(radius, nearest)
}
