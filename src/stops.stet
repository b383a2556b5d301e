// Groups the open cases that could be one hole, so that a crew goes there once.
import ./cases { Case, is_open }
import ./geo { Length }
import ./holes { Hole }
import ./places { Place, PlaceSet }
import ./rules { are_neighbors, squared_gap }

// The numbers of a stop's cases, in the order that they entered it.
pub type Stop = List<Int> where it.size > 0

pub fn plan(cases: Map<Int, Case>, max_radius: Length) -> List<Stop> {
  claim every number: Int {
    times_listed(number, result) == if is_open(cases, number) { 1 } else { 0 }
  }

  claim every stop in result { are_open_neighbors(stop, cases, max_radius) }

  numbers = open_cases_by_precision(cases)
  var stops = List<Stop>(), locations = PlaceSet()
  for done, number in numbers {
    invariant every other: Int {
      times_listed(other, stops) == numbers[..done].count_of(other)
    }

    invariant every stop in stops { are_open_neighbors(stop, cases, max_radius) }
    invariant are_locations_of(locations, stops, cases)

    hole = cases[number].hole
    if find_stop_for(hole, stops, locations, cases, max_radius) is some(at) {
      prove every other in stops[at] {
        are_neighbors(cases[other].hole.sightings, hole.sightings, max_radius)
      } by {
        rules.neighbors_are_mutual(hole.sightings, cases[other].hole.sightings, max_radius)
      }

      stops[at].push(number)
    } else {
      locations.add(Place { number: stops.size, position: hole.location() })
      stops.push([number])
    }
  }

  stops
}

fn open_cases_by_precision(cases: Map<Int, Case>) -> List<Int> {
  claim every number: Int {
    result.count_of(number) == if is_open(cases, number) { 1 } else { 0 }
  }

  claim every number in result { is_open(cases, number) }

  numbers = cases.keys().filter(number => cases[number].is_open)
  prove every number: Int {
    cases.keys().count_of(number) == if cases.has(number) { 1 } else { 0 }
  }

  numbers.sorted_by(number => (cases[number].hole.uncertainty, number))
}

fn find_stop_for(
  hole: Hole,
  stops: [Stop],
  locations: PlaceSet,
  cases: Map<Int, Case>,
  max_radius: Length,
) -> Int? {
  proved require every stop in stops { are_open_neighbors(stop, cases, max_radius) }
  proved require are_locations_of(locations, stops, cases)
  claim if result is some(at) {
    0 <= at < stops.size and may_join(hole, stops[at], cases, max_radius)
  }

  // If the hole may join any stop, it gets the nearest, or the one started first in a tie.
  claim every other, stop in stops {
    if may_join(hole, stop, cases, max_radius) {
      result is some(at)
        and (squared_gap(hole.best_point, cases[stops[at][0]].hole.best_point), at)
          <= (squared_gap(hole.best_point, cases[stop[0]].hole.best_point), other)
    }
  }

  prove every at, stop in stops {
    locations.has(Place { number: at, position: cases[stop[0]].hole.location() })
  }

  choices = locations.near(hole.location(), max_radius).filter(place => {
    stops[place.number].all(other => hole.is_neighbor_of(cases[other].hole, max_radius))
  })

  // The search misses no stop that the hole may join.
  prove every at, stop in stops {
    if may_join(hole, stop, cases, max_radius) {
      choices.has(Place { number: at, position: cases[stop[0]].hole.location() })
    }
  }

  prove every place in choices {
    place.position.point == cases[stops[place.number][0]].hole.best_point
  }

  choices
    .min_by(place => (hole.best_point.squared_distance(place.position.point), place.number))
    .map(place => place.number)
}

// The rest are terms for the claims above.

pub spec fn times_listed(number: Int, stops: [Stop]) -> Int {
  stops.sum(stop => stop.count_of(number))
}

pub spec fn are_open_neighbors(stop: [Int], cases: Map<Int, Case>, max_radius: Int) -> Bool {
  (every number in stop { is_open(cases, number) }) and every a in stop {
    every b in stop {
      a == b or are_neighbors(cases[a].hole.sightings, cases[b].hole.sightings, max_radius)
    }
  }
}

spec fn may_join(hole: Hole, stop: [Int], cases: Map<Int, Case>, max_radius: Int) -> Bool {
  every number in stop {
    cases.get(number) is some(case)
      and are_neighbors(hole.sightings, case.hole.sightings, max_radius)
  }
}

// Each stop has one place, which is its first case's location, and is numbered by the stop's index.
spec fn are_locations_of(locations: PlaceSet, stops: [Stop], cases: Map<Int, Case>) -> Bool {
  every place: Place {
    locations.has(place)
      == (stops.get(place.number) is some(stop)
        and cases.get(stop[0]) is some(first)
        and first.hole.location() == place.position)
  }
}
