// Finds the uncertain places that could be near another, without looking at most of them. A grid
// won't do, since the vaguest place that the options allow would set the size of every cell.
import ./boxes { Bounds, Cube, Width, cube_at, widest_cube }
import ./geo { Length }
import ./rules { are_within }
import ./sightings { Position }

const places_per_node = 8

pub data Place { number: Int, position: Position }

// This is an octree like PointSet. Each branch also knows its greatest uncertainty, so a vague
// place only widens the search of the branches that lead to it.
pub type PlaceSet { own: List<Place> = [], branches: List<Branch> = [] }

type Branch { cube: Cube, bounds: Bounds, max_uncertainty: Length, places: PlaceSet }
  claim every place: Place {
    if @places.has(place) {
      @bounds.holds(place.position.point) and place.position.uncertainty <= @max_uncertainty
    }
  }

pub spec fn PlaceSet.has(self, place: Place) -> Bool {
  @own.has(place) or any branch in @branches { branch.places.has(place) }
}

pub fn PlaceSet.new() -> PlaceSet { PlaceSet {} }

pub fn PlaceSet.add(edit self, place: Place) { @add_by_cubes(place, widest_cube) }

fn PlaceSet.add_by_cubes(edit self, place: Place, width: Width) {
  claim every other: Place { @has(other) == ((old self).has(other) or other == place) }

  // Any number of places may share a point, and no cube can part those.
  if @own.size < places_per_node or width == 1 { return @own.push(place) }

  Position { point, uncertainty } = place.position
  cube = cube_at(point, width)
  if @branches.find_where(branch => branch.cube == cube) is some(at) {
    edit branch = @branches[at]
    branch.bounds = branch.bounds.including(point)
    branch.max_uncertainty = max(branch.max_uncertainty, uncertainty)
    branch.places.add_by_cubes(place, width.ceil_div(2))
  } else {
    @branches.push(Branch {
      cube,
      bounds: Bounds { low: point, high: point },
      max_uncertainty: uncertainty,
      places: PlaceSet { own: [place] },
    })
  }
}

pub fn PlaceSet.remove(edit self, place: Place) {
  claim every other: Place { @has(other) == ((old self).has(other) and other != place) }

  @own.retain(other => other != place)
  for edit branch in @branches { branch.remove(place) }
  @branches.retain(branch => not branch.places.is_empty())
}

fn Branch.remove(edit self, place: Place) {
  claim every other: Place {
    @places.has(other) == ((old @places).has(other) and other != place)
  }

  if not @bounds.is_within(0, place.position.point) { return }
  @places.remove(place)
  @max_uncertainty = @places.max_uncertainty()
}

fn PlaceSet.is_empty(self) -> Bool { @own.is_empty() and @branches.is_empty() }

fn PlaceSet.max_uncertainty(self) -> Length {
  claim every place: Place {
    if @has(place) { place.position.uncertainty <= result }
  }

  var greatest: Length = 0
  for place in @own { greatest = max(greatest, place.position.uncertainty) }
  for branch in @branches { greatest = max(greatest, branch.max_uncertainty) }
  greatest
}

// Returns the places that are no farther from the center than the two uncertainties plus the
// margin.
pub fn PlaceSet.near(self, center: Position, margin: Length) -> List<Place> {
  claim every place: Place {
    result.has(place) == (@has(place) and is_near(place, center, margin))
  }

  var found = List<Place>()
  @collect_near(center, margin, edit found)
  found
}

fn PlaceSet.collect_near(self, center: Position, margin: Length, edit found: List<Place>) {
  claim every place: Place {
    found.has(place) == ((old found).has(place) or (@has(place) and is_near(place, center, margin)))
  }

  for place in @own {
    if center.is_near(place.position, margin) { found.push(place) }
  }

  radius = center.uncertainty + margin
  for branch in @branches {
    if branch.bounds.is_within(radius + branch.max_uncertainty, center.point) {
      branch.places.collect_near(center, margin, edit found)
    }
  }
}

spec fn is_near(place: Place, center: Position, margin: Int) -> Bool {
  Position { point, uncertainty } = place.position
  are_within(center.uncertainty + uncertainty + margin, center.point, point)
}

// A PlaceSet with at most one place for each number, which can be moved or removed by that number.
pub type PlaceMap {
  pub readonly positions: Map<Int, Position> = Map(),
  pub readonly places: PlaceSet = PlaceSet(),
}
  claim every place: Place {
    @places.has(place) == (@positions.get(place.number) == place.position)
  }

pub fn PlaceMap.new() -> PlaceMap { PlaceMap {} }

pub fn PlaceMap.put(edit self, number: Int, position: Position) {
  claim every other: Int {
    @positions.get(other) == if other == number { position } else { (old @positions).get(other) }
  }

  if @positions.get(number) == position { return }
  @remove(number)
  @positions[number] = position
  @places.add(Place { number, position })
}

pub fn PlaceMap.remove(edit self, number: Int) {
  claim every other: Int {
    @positions.get(other) == if other == number { none } else { (old @positions).get(other) }
  }

  position = @positions.swap_remove(number) else return
  @places.remove(Place { number, position })
}
