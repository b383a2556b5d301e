// A set of points that can say whether any is near a place, without looking at most of them.
import ./boxes { Bounds, Cube, Width, cube_at, widest_cube }
import ./geo { Length, Point }
import ./rules { are_within }

const points_per_node = 16

// This is an octree. A node keeps the first few points that reach it, and passes later ones on to
// the branch for their cube. The cubes halve at each level, so no order of points can make it deep.
pub type PointSet {
  bounds: Bounds,
  own: List<Point>,
  branches: List<Branch> = [],
  pub readonly members: ProofOnly<List<Point>>,
}
  claim every point in @members { @bounds.holds(point) }
  claim every point in @own { @members.has(point) }
  claim every branch in @branches {
    every point in branch.points.members { @members.has(point) }
  }
  claim every point in @members {
    @own.has(point) or any branch in @branches { branch.points.members.has(point) }
  }

type Branch { cube: Cube, points: PointSet }

pub fn PointSet.new(first: Point) -> PointSet {
  claim result.members == [first]

  PointSet {
    bounds: Bounds { low: first, high: first },
    own: [first],
    members: proof_only([first]),
  }
}

pub fn PointSet.add(edit self, point: Point) { @add_by_cubes(point, widest_cube) }

fn PointSet.add_by_cubes(edit self, point: Point, width: Width) {
  claim @members == old @members + [point]

  @members = proof_only(@members + [point])
  @bounds = @bounds.including(point)
  if @own.has(point) { return }
  if @own.size < points_per_node { return @own.push(point) }

  cube = cube_at(point, width)
  if @branches.find_where(branch => branch.cube == cube) is some(at) {
    @branches[at].points.add_by_cubes(point, width.ceil_div(2))
  } else {
    @branches.push(Branch { cube, points: PointSet(point) })
  }
}

pub fn PointSet.has_within(self, radius: Length, place: Point) -> Bool {
  claim result == any point in @members { are_within(radius, place, point) }

  @bounds.is_within(radius, place)
    and (@own.any(point => place.is_within(radius, point))
      or @branches.any(branch => branch.points.has_within(radius, place)))
}
