// Groups the open cases that could be one hole, so that a crew goes there once.
import ./cases { Case }
import ./geo { Length }
import ./holes { Hole }
import ./places { Place, PlaceSet }

// The numbers of a stop's cases, in the order that they entered it.
pub type Stop = List<Int> where it.size > 0

pub fn plan(cases: Map<Int, Case>, max_radius: Length) -> List<Stop> {
  var stops = List<Stop>(), locations = PlaceSet()
  for number in open_cases_by_precision(cases) {
    hole = cases[number].hole
    if find_stop_for(hole, stops, locations, cases, max_radius) is some(at) {
      stops[at].push(number)
    } else {
      locations.add(Place { number: stops.size, position: hole.location() })
      stops.push([number])
    }
  }

  stops
}

fn open_cases_by_precision(cases: Map<Int, Case>) -> List<Int> {
  cases.keys()
    .filter(number => cases[number].is_open)
    .sorted_by(number => (cases[number].hole.uncertainty, number))
}

// Each of the locations is numbered by its stop's index.
fn find_stop_for(
  hole: Hole,
  stops: [Stop],
  locations: PlaceSet,
  cases: Map<Int, Case>,
  max_radius: Length,
) -> Int? {
  locations.near(hole.location(), max_radius)
    .filter(
      place => stops[place.number].all(other => hole.is_neighbor_of(cases[other].hole, max_radius))
    )
    .min_by(place => (hole.best_point.squared_distance(place.position.point), place.number))
    .map(place => place.number)
}
