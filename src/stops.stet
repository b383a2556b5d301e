// Groups the open cases that could be one hole, so that a crew goes there once.
import ./cases { Case, is_open, lines_of }
import ./holes { Hole }
import ./places { Place, PlaceSet }
import ./rules { may_share_a_stop, squared_gap }
import ./sightings { Reach }

// The numbers of a stop's cases, in the order that they entered it.
pub type Stop = List<Int> where it.size > 0

pub fn plan(cases: Map<Int, Case>, reach: Reach) -> List<Stop> {
  claim every number: Int {
    times_listed(number, result) == if is_open(cases, number) { 1 } else { 0 }
  }

  claim every stop in result { all_may_share_a_stop(stop, cases, reach) }

  numbers = open_cases_by_precision(cases)
  var stops = List<Stop>(), locations = PlaceSet()
  for done, number in numbers {
    invariant every other: Int {
      times_listed(other, stops) == numbers[..done].count_of(other)
    }

    invariant every stop in stops { all_may_share_a_stop(stop, cases, reach) }
    invariant are_locations_of(locations, stops, cases, reach)

    hole = cases[number].hole
    if find_stop_for(hole, stops, locations, cases, reach) is some(at) {
      prove every other in stops[at] {
        may_share_a_stop(cases[other].hole.sightings, hole.sightings, reach)
      } by {
        rules.sharing_a_stop_is_mutual(hole.sightings, cases[other].hole.sightings, reach)
      }

      stops[at].push(number)
    } else {
      locations.add(Place { number: stops.size, position: hole.capped_location(reach) })
      stops.push([number])
    }
  }

  stops
}

fn open_cases_by_precision(cases: Map<Int, Case>) -> List<Int> {
  claim every number: Int {
    result.count_of(number) == if is_open(cases, number) { 1 } else { 0 }
  }

  claim every number in result { is_open(cases, number) }

  numbers = cases.keys().filter(number => cases[number].is_open)
  prove every number: Int {
    cases.keys().count_of(number) == if cases.has(number) { 1 } else { 0 }
  }

  numbers.sorted_by(number => (cases[number].hole.location.uncertainty, number))
}

fn find_stop_for(
  hole: Hole,
  stops: [Stop],
  locations: PlaceSet,
  cases: Map<Int, Case>,
  reach: Reach,
) -> Int? {
  proved require every stop in stops { all_may_share_a_stop(stop, cases, reach) }
  proved require are_locations_of(locations, stops, cases, reach)
  claim if result is some(at) {
    0 <= at < stops.size and may_join(hole, stops[at], cases, reach)
  }

  // If the hole may join any stop, it gets the nearest, or the one started first in a tie.
  claim every other, stop in stops {
    if may_join(hole, stop, cases, reach) {
      result is some(at)
        and (squared_gap(hole.location.point, cases[stops[at][0]].hole.location.point), at)
          <= (squared_gap(hole.location.point, cases[stop[0]].hole.location.point), other)
    }
  }

  prove every at, stop in stops {
    locations.has(Place { number: at, position: cases[stop[0]].hole.capped_location(reach) })
  }

  choices = locations.near(hole.capped_location(reach), reach.tolerance).filter(place => {
    stops[place.number].all(other => hole.may_share_a_stop_with(cases[other].hole, reach))
  })

  // The search misses no stop that the hole may join.
  prove every at, stop in stops {
    if may_join(hole, stop, cases, reach) {
      choices.has(Place { number: at, position: cases[stop[0]].hole.capped_location(reach) })
    }
  }

  prove every place in choices {
    place.position.point == cases[stops[place.number][0]].hole.location.point
  }

  choices
    .min_by(place => (hole.location.point.squared_distance(place.position.point), place.number))
    .map(place => place.number)
}

// The rest are terms for the claims above.

pub spec fn times_listed(number: Int, stops: [Stop]) -> Int {
  stops.sum(stop => stop.count_of(number))
}

// The cases are open, and every two of them may share a stop.
pub spec fn all_may_share_a_stop(stop: [Int], cases: Map<Int, Case>, reach: Reach) -> Bool {
  (every number in stop { is_open(cases, number) }) and every a in stop {
    every b in stop {
      a == b or may_share_a_stop(lines_of(cases, a), lines_of(cases, b), reach)
    }
  }
}

// The hole may share a stop with every case that's there.
spec fn may_join(hole: Hole, stop: [Int], cases: Map<Int, Case>, reach: Reach) -> Bool {
  every number in stop {
    may_share_a_stop(hole.sightings, lines_of(cases, number), reach)
  }
}

// Each stop has one place, which is its first case's capped location, under the stop's index.
spec fn are_locations_of(
  locations: PlaceSet,
  stops: [Stop],
  cases: Map<Int, Case>,
  reach: Reach,
) -> Bool {
  every place: Place {
    locations.has(place)
      == (stops.get(place.number) is some(stop)
        and cases.get(stop[0]) is some(first)
        and first.hole.capped_location(reach) == place.position)
  }
}
