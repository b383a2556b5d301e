// What's known of one hole, and whether another sighting could be of the same one.
import ./geo { Length, Point }
import ./points { PointSet }
import ./rules { fits_with, is_too_far, may_share_a_case, most_precise_index }
import ./sides { Side }
import ./sightings { Position, Reach, Sighting }
import ./streets { Street }

pub type Hole {
  pub readonly first_point: Point,

  // This is from the most precise sighting, so that a vague first report doesn't go on attracting
  // reports of other holes.
  pub readonly location: Position,

  // Every point is kept, or a precise sighting could pull the hole away from its earlier ones.
  points: PointSet,

  // Every name is kept, or "Main St" could bring "N Main St" and "S Main St" together.
  pub readonly names: List<Street>,

  // Every side is kept, or a chain of slight turns could lead to the other side of the road.
  pub readonly sides: List<Side>,

  pub readonly sightings: ProofOnly<List<Sighting>>,
}
  claim @sightings.size > 0 and @sightings[0].position.point == @first_point
  claim @sightings[most_precise_index(@sightings)].position == @location

  // The points, sides and names say all that the sightings do, and no more.
  claim @points.members == @sightings.map(sighting => sighting.position.point)
  claim every side in @sides {
    any sighting in @sightings { sighting.side == side }
  }
  claim every name in @names {
    any sighting in @sightings { sighting.street == name }
  }
  claim every sighting in @sightings {
    if sighting.side is some(side) { @sides.has(side) }
  }
  claim every sighting in @sightings {
    if sighting.street is some(name) { @names.has(name) }
  }

pub fn Hole.new(first: Sighting) -> Hole {
  claim result.sightings == [first] and result.first_point == first.position.point

  Hole {
    first_point: first.position.point,
    location: first.position,
    points: PointSet(first.position.point),
    names: if first.street is some(name) { [name] } else { [] },
    sides: if first.side is some(side) { [side] } else { [] },
    sightings: proof_only([first]),
  }
}

// If a caller has quoted this hole's case, the sighting needn't be near, but the other rules hold.
pub fn Hole.fits(self, sighting: Sighting, reach: Reach, is_quoted: Bool = false) -> Bool {
  claim if not is_quoted { result == fits_with(@sightings, sighting, reach) }
  claim if (result or is_quoted) and may_share_a_case(@sightings, reach.max_radius) {
    result == may_share_a_case(@sightings + [sighting], reach.max_radius)
  }

  proof rules.only_the_next_needs_checking(@sightings, sighting, reach.max_radius)

  // The cheapest test comes first, since most of the cases that are tried don't fit.
  sighting.position.point.is_within(reach.max_radius, @first_point)
    and (is_quoted or @is_near(sighting, reach.tolerance))
    and not @is_contradicted_by(sighting)
}

fn Hole.is_contradicted_by(self, sighting: Sighting) -> Bool {
  claim result == rules.contradicts_any(@sightings, sighting)

  (sighting.street is some(name) and @is_on_another_street_than(name))
    or (sighting.side is some(side) and @is_across_from(side))
}

fn Hole.is_on_another_street_than(self, name: Street) -> Bool {
  @names.any(seen => not seen.agrees_with(name))
}

fn Hole.is_across_from(self, side: Side) -> Bool { @sides.any(seen => seen.is_across_from(side)) }

fn Hole.is_near(self, sighting: Sighting, tolerance: Length) -> Bool {
  sighting.position.is_near(@location, tolerance)
    or @points.has_within(tolerance, sighting.position.point)
}

pub fn Hole.could_be_at(self, position: Position, max_radius: Length) -> Bool {
  claim result == not is_too_far(@sightings, position, max_radius)

  position.is_near(@location, max_radius)
}

// The work list measures from this, or one very vague case would be close to a whole district.
pub fn Hole.capped_location(self, reach: Reach) -> Position {
  Position { ..@location, uncertainty: min(@location.uncertainty, 2 * reach.max_radius) }
}

pub fn Hole.may_share_a_stop_with(self, other: Hole, reach: Reach) -> Bool {
  claim result == rules.may_share_a_stop(@sightings, other.sightings, reach)

  @capped_location(reach).is_near(other.capped_location(reach), reach.tolerance)
    and not @contradicts(other)
}

pub fn Hole.is_neighbor_of(self, other: Hole, reach: Reach) -> Bool {
  claim result == rules.are_neighbors(@sightings, other.sightings, reach)

  @capped_location(reach).is_near(other.capped_location(reach), reach.max_radius)
    and not @contradicts(other)
}

fn Hole.contradicts(self, other: Hole) -> Bool {
  claim result == rules.contradict(@sightings, other.sightings)

  other.sides.any(side => @is_across_from(side))
    or other.names.any(name => @is_on_another_street_than(name))
}

pub fn Hole.add(edit self, sighting: Sighting) {
  claim @sightings == old @sightings + [sighting] and @first_point == old @first_point

  @sightings = proof_only(@sightings + [sighting])
  if sighting.position.uncertainty < @location.uncertainty { @location = sighting.position }
  @points.add(sighting.position.point)
  if sighting.street is some(name) { @names.push_unique(name) }
  if sighting.side is some(side) { @sides.push_unique(side) }
}
