// What has to be true of the lines that share a case number. Only claims use this, and it calls
// none of the code that it judges.
import ./geo { Point }
import ./holes { Sighting }

pub spec fn are_within(radius: Int, a: Point, b: Point) -> Bool {
  (a.x - b.x) * (a.x - b.x) + (a.y - b.y) * (a.y - b.y) + (a.z - b.z) * (a.z - b.z)
    <= radius * radius
}

// The eight compass points are listed in order, so two to six steps is a right angle or more.
pub spec fn are_on_opposite_sides(a: Sighting, b: Sighting) -> Bool {
  a.side is some(one)
    and b.side is some(other)
    and (one.is_divided or other.is_divided)
    and 2 <= (Int(one.direction) - Int(other.direction)).abs() <= 6
}

pub spec fn are_on_different_streets(a: Sighting, b: Sighting) -> Bool {
  a.street is some(one)
    and b.street is some(other)
    and (one.name != other.name
      or (one.kind is not none and other.kind is not none and one.kind != other.kind))
}

pub spec fn may_share_a_case(sightings: [Sighting], max_radius: Int) -> Bool {
  every a in sightings {
    are_within(max_radius, a.point, sightings[0].point) and every b in sightings {
      not are_on_opposite_sides(a, b) and not are_on_different_streets(a, b)
    }
  }
}
