// A set of points that can say whether any is near a place, without looking at most of them.
import ./geo { Coordinate, Length, Point }
import ./rules { are_within }

const points_per_node = 16

// The width of a cube in centimeters. The widest is more than the earth's radius.
const widest_cube = 1 << 30
type Width = Int where 1 <= it <= widest_cube
type Cube = (Int, Int, Int)

// This is an octree. A node keeps the first few points that reach it, and passes later ones on to
// the branch for their cube. The cubes halve at each level, so no order of points can make it deep.
pub type PointSet {
  bounds: Bounds,
  own: List<Point>,
  branches: List<Branch> = [],
  pub readonly members: ProofOnly<List<Point>>,
}
  claim every point in @members { @bounds.holds(point) }
  claim every point in @own { @members.has(point) }
  claim every branch in @branches {
    every point in branch.points.members { @members.has(point) }
  }
  claim every point in @members {
    @own.has(point) or any branch in @branches { branch.points.members.has(point) }
  }

type Branch { cube: Cube, points: PointSet }

pub fn PointSet.new(first: Point) -> PointSet {
  claim result.members == [first]

  PointSet {
    bounds: Bounds { low: first, high: first },
    own: [first],
    members: proof_only([first]),
  }
}

pub fn PointSet.add(edit self, point: Point) { @add_by_cubes(point, widest_cube) }

fn PointSet.add_by_cubes(edit self, point: Point, width: Width) {
  claim @members == old @members + [point]

  @members = proof_only(@members + [point])
  @bounds = @bounds.including(point)
  if @own.has(point) { return }
  if @own.size < points_per_node { return @own.push(point) }

  cube = (point.x.floor_div(width), point.y.floor_div(width), point.z.floor_div(width))
  if @branches.find_where(branch => branch.cube == cube) is some(at) {
    @branches[at].points.add_by_cubes(point, width.ceil_div(2))
  } else {
    @branches.push(Branch { cube, points: PointSet(point) })
  }
}

pub fn PointSet.has_within(self, radius: Length, place: Point) -> Bool {
  claim result == any point in @members { are_within(radius, place, point) }

  @bounds.is_within(radius, place)
    and (@own.any(point => place.is_within(radius, point))
      or @branches.any(branch => branch.points.has_within(radius, place)))
}

// A box whose edges run along the axes.
data Bounds { low: Point, high: Point }

spec fn Bounds.holds(self, point: Point) -> Bool {
  @low.x <= point.x <= @high.x and @low.y <= point.y <= @high.y and @low.z <= point.z <= @high.z
}

fn Bounds.including(self, point: Point) -> Bounds {
  Bounds {
    low: Point { x: min(@low.x, point.x), y: min(@low.y, point.y), z: min(@low.z, point.z) },
    high: Point { x: max(@high.x, point.x), y: max(@high.y, point.y), z: max(@high.z, point.z) },
  }
}

fn Bounds.is_within(self, radius: Length, place: Point) -> Bool {
  claim every point: Point {
    if @holds(point) and are_within(radius, place, point) { result }
  }

  nearest = Point {
    x: max(@low.x, min(place.x, @high.x)),
    y: max(@low.y, min(place.y, @high.y)),
    z: max(@low.z, min(place.z, @high.z)),
  }

  place.is_within(radius, nearest)
}
