// Finds the cases or stops that are near a place, without looking at most of them.
//
// No place here is uncertain by more than twice the maximum radius. With the default radius, a
// search could just allow that much for every place, as a grid would. But `--max-radius` may be
// kilometers, and a search among precise places would then cover many times the area that it needs.
import ./boxes { Bounds, Cube, Width, cube_at, widest_cube }
import ./geo { Length }
import ./rules { are_within }
import ./sightings { Position }

const places_per_node = 8

// At most one position for each number, which can be moved or removed by that number.
pub type PlaceMap {
  pub readonly positions: Map<Int, Position> = Map(),
  tree: PlaceSet = PlaceSet {},
}
  claim every place: Place {
    @tree.has(place) == (@positions.get(place.number) == place.position)
  }

pub fn PlaceMap.new() -> PlaceMap { PlaceMap {} }

pub fn PlaceMap.put(edit self, number: Int, position: Position) {
  claim every other: Int {
    @positions.get(other) == if other == number { position } else { (old @positions).get(other) }
  }

  if @positions.put(number, position) is some(earlier) {
    if earlier == position { return }
    @tree.remove(Place { number, position: earlier })
  }

  @tree.add(Place { number, position }, widest_cube)
}

pub fn PlaceMap.remove(edit self, number: Int) {
  claim every other: Int {
    @positions.get(other) == if other == number { none } else { (old @positions).get(other) }
  }

  position = @positions.swap_remove(number) else return
  @tree.remove(Place { number, position })
}

// Returns the numbers whose positions are no farther from the center than the two uncertainties
// plus the margin.
pub fn PlaceMap.near(self, center: Position, margin: Length) -> List<Int> {
  claim every number: Int {
    result.has(number)
      == (@positions.get(number) is some(position) and is_near(center, position, margin))
  }

  var found = List<Int>()
  @tree.collect_near(center, margin, edit found)
  prove every number, position in @positions { @tree.has(Place { number, position }) }
  found
}

data Place { number: Int, position: Position }

// This is an octree like PointSet, which can't serve here: it keeps each point only once, and can't
// remove any.
type PlaceSet { own: List<Place> = [], branches: List<Branch> = [] }

// Only speed needs `max_uncertainty`. With the cap in its place, a city's work list took up to half
// as long again with `--max-radius 1000`.
type Branch { cube: Cube, bounds: Bounds, max_uncertainty: Length, places: PlaceSet }
  claim every place: Place {
    if @places.has(place) {
      @bounds.holds(place.position.point) and place.position.uncertainty <= @max_uncertainty
    }
  }

spec fn PlaceSet.has(self, place: Place) -> Bool {
  @own.has(place) or any branch in @branches { branch.places.has(place) }
}

fn PlaceSet.add(edit self, place: Place, width: Width) {
  claim every other: Place { @has(other) == ((old self).has(other) or other == place) }

  // Any number of places may share a point, and no cube can part those.
  if @own.size < places_per_node or width == 1 { return @own.push(place) }

  Position { point, uncertainty } = place.position
  cube = cube_at(point, width)
  if @branches.find_where(branch => branch.cube == cube) is some(at) {
    edit branch = @branches[at]
    branch.bounds = branch.bounds.including(point)
    branch.max_uncertainty = max(branch.max_uncertainty, uncertainty)
    branch.places.add(place, width.ceil_div(2))
  } else {
    @branches.push(Branch {
      cube,
      bounds: Bounds { low: point, high: point },
      max_uncertainty: uncertainty,
      places: PlaceSet { own: [place] },
    })
  }
}

fn PlaceSet.remove(edit self, place: Place) {
  claim every other: Place { @has(other) == ((old self).has(other) and other != place) }

  @own.retain(other => other != place)
  for edit branch in @branches { branch.remove(place) }
  @branches.retain(branch => not branch.places.is_empty())
}

fn Branch.remove(edit self, place: Place) {
  claim every other: Place {
    @places.has(other) == ((old @places).has(other) and other != place)
  }

  if not @bounds.is_within(0, place.position.point) { return }
  @places.remove(place)

  // With a large radius, vague cases that are gone would otherwise go on slowing every search.
  @max_uncertainty = @places.max_uncertainty()
}

fn PlaceSet.is_empty(self) -> Bool { @own.is_empty() and @branches.is_empty() }

fn PlaceSet.max_uncertainty(self) -> Length {
  claim every place: Place {
    if @has(place) { place.position.uncertainty <= result }
  }

  var greatest: Length = 0
  for place in @own { greatest = max(greatest, place.position.uncertainty) }
  for branch in @branches { greatest = max(greatest, branch.max_uncertainty) }
  greatest
}

fn PlaceSet.collect_near(self, center: Position, margin: Length, edit found: List<Int>) {
  claim every number in old found { found.has(number) }
  claim every place: Place {
    if @has(place) and is_near(center, place.position, margin) { found.has(place.number) }
  }

  claim every number in found {
    (old found).has(number) or any place: Place {
      @has(place) and place.number == number and is_near(center, place.position, margin)
    }
  }

  radius = center.uncertainty + margin
  for place in @own {
    Position { point, uncertainty } = place.position
    if center.point.is_within(radius + uncertainty, point) { found.push(place.number) }
  }

  for branch in @branches {
    if branch.bounds.is_within(radius + branch.max_uncertainty, center.point) {
      branch.places.collect_near(center, margin, edit found)
    }
  }
}

spec fn is_near(center: Position, other: Position, margin: Int) -> Bool {
  are_within(center.uncertainty + other.uncertainty + margin, center.point, other.point)
}
