// Which lines may share a case number, and which have to. Only claims use this, and it calls none
// of the code that it judges.
import ./geo { Point }
import ./sightings { Position, Reach, Sighting }
import ./streets { Street }

pub spec fn squared_gap(a: Point, b: Point) -> Int {
  (a.x - b.x) * (a.x - b.x) + (a.y - b.y) * (a.y - b.y) + (a.z - b.z) * (a.z - b.z)
}

pub spec fn are_within(radius: Int, a: Point, b: Point) -> Bool {
  squared_gap(a, b) <= radius * radius
}

// The eight compass points are listed in order, so two to six steps is a right angle or more.
pub spec fn are_on_opposite_sides(a: Sighting, b: Sighting) -> Bool {
  a.side is some(one)
    and b.side is some(other)
    and (one.is_divided or other.is_divided)
    and 2 <= (Int(one.direction) - Int(other.direction)).abs() <= 6
}

spec fn clash(a: Text?, b: Text?) -> Bool { a is not none and b is not none and a != b }

pub spec fn are_different_streets(a: Street, b: Street) -> Bool {
  every one in a.readings {
    every other in b.readings {
      one.name != other.name
        or clash(one.kind, other.kind)
        or clash(one.compass_point, other.compass_point)
    }
  }
}

pub spec fn are_on_different_streets(a: Sighting, b: Sighting) -> Bool {
  a.street is some(one) and b.street is some(other) and are_different_streets(one, other)
}

pub spec fn may_share_a_case(sightings: [Sighting], max_radius: Int) -> Bool {
  every a in sightings {
    are_within(max_radius, a.position.point, sightings[0].position.point) and every b in sightings {
      not are_on_opposite_sides(a, b) and not are_on_different_streets(a, b)
    }
  }
}

pub spec fn contradicts_any(sightings: [Sighting], next: Sighting) -> Bool {
  any earlier in sightings {
    are_on_different_streets(earlier, next) or are_on_opposite_sides(earlier, next)
  }
}

pub proof fn only_the_next_needs_checking(sightings: [Sighting], next: Sighting, max_radius: Int) {
  require sightings.size > 0
  claim if may_share_a_case(sightings, max_radius) {
    may_share_a_case(sightings + [next], max_radius)
      == (are_within(max_radius, next.position.point, sightings[0].position.point)
        and not contradicts_any(sightings, next))
  }
}

// The index of the sighting with the least uncertainty, or of the earliest in a tie.
pub spec fn most_precise_index(sightings: [Sighting]) -> Int {
  claim if sightings.size > 0 {
    0 <= result < sightings.size
      and (every other in sightings {
        sightings[result].position.uncertainty <= other.position.uncertainty
      })
      and every i in 0..result {
        sightings[result].position.uncertainty < sightings[i].position.uncertainty
      }
  }

  last = sightings.size - 1
  if last <= 0 { return 0 }
  best = most_precise_index(sightings[..last])
  if sightings[last].position.uncertainty < sightings[best].position.uncertainty {
    last
  } else {
    best
  }
}

pub spec fn more_precise(earlier: Position?, next: Position) -> Position {
  if earlier is some(location) and location.uncertainty <= next.uncertainty { return location }
  next
}

// README.md's four conditions for a line to fit a case that has these lines.
pub spec fn fits_with(sightings: [Sighting], next: Sighting, reach: Reach) -> Bool {
  if sightings.size == 0 { return false }
  best = sightings[most_precise_index(sightings)].position
  Position { point, uncertainty } = next.position
  are_within(reach.max_radius, point, sightings[0].position.point)
    and (are_within(best.uncertainty + uncertainty + reach.tolerance, point, best.point)
      or any earlier in sightings { are_within(reach.tolerance, point, earlier.position.point) })
    and (every earlier in sightings { not are_on_different_streets(earlier, next) })
    and every earlier in sightings { not are_on_opposite_sides(earlier, next) }
}

// Whether a repair at this position can't be of the case that has these lines.
pub spec fn is_too_far(sightings: [Sighting], repair: Position, max_radius: Int) -> Bool {
  if sightings.size == 0 { return true }
  best = sightings[most_precise_index(sightings)].position
  not are_within(best.uncertainty + repair.uncertainty + max_radius, repair.point, best.point)
}

// The work list has two distances, one for sharing a stop and one for passing by. Each is between
// two cases, which have the lines `ours` and `theirs`.

// Whether the two cases could be one hole.
pub spec fn may_share_a_stop(ours: [Sighting], theirs: [Sighting], reach: Reach) -> Bool {
  uncertainties = capped_uncertainty(ours, reach) + capped_uncertainty(theirs, reach)
  lie_within(uncertainties + reach.tolerance, ours, theirs) and not contradict(ours, theirs)
}

// Whether a crew that repairs one of the cases passes by the other.
pub spec fn are_neighbors(ours: [Sighting], theirs: [Sighting], reach: Reach) -> Bool {
  uncertainties = capped_uncertainty(ours, reach) + capped_uncertainty(theirs, reach)
  lie_within(uncertainties + reach.max_radius, ours, theirs) and not contradict(ours, theirs)
}

// The most that each distance may come to, however vague the lines. Each of the two uncertainties
// counts as at most two radii, which makes four. A stop adds the tolerance, and passing by a fifth
// radius. These aren't worked out from the cap, so that a slip in it can't move them too.
pub spec fn widest_stop(reach: Reach) -> Int { 4 * reach.max_radius + reach.tolerance }
pub spec fn farthest_neighbor(reach: Reach) -> Int { 5 * reach.max_radius }

spec fn capped_uncertainty(sightings: [Sighting], reach: Reach) -> Int {
  if sightings.size == 0 { return 0 }
  min(sightings[most_precise_index(sightings)].position.uncertainty, 2 * reach.max_radius)
}

// The cases' most precise locations are no farther apart than this.
pub spec fn lie_within(distance: Int, ours: [Sighting], theirs: [Sighting]) -> Bool {
  if ours.size == 0 or theirs.size == 0 { return false }
  one = ours[most_precise_index(ours)].position
  other = theirs[most_precise_index(theirs)].position
  are_within(distance, one.point, other.point)
}

pub spec fn contradict(ours: [Sighting], theirs: [Sighting]) -> Bool {
  any a in ours {
    any b in theirs {
      are_on_opposite_sides(a, b) or are_on_different_streets(a, b)
    }
  }
}

pub proof fn sharing_a_stop_is_mutual(ours: [Sighting], theirs: [Sighting], reach: Reach) {
  claim if may_share_a_stop(ours, theirs, reach) { may_share_a_stop(theirs, ours, reach) }
}
