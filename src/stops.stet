// Groups the open cases that could be one hole, so that a crew goes there once.
import ./cases { Case, is_open, lines_of }
import ./holes { Hole }
import ./places { PlaceMap }
import ./rules { may_share_a_stop, squared_gap }
import ./sightings { Reach }

// The numbers of a stop's cases, in the order that they entered it.
pub type Stop = List<Int> where it.size > 0

pub fn plan(cases: Map<Int, Case>, reach: Reach) -> List<Stop> {
  claim every number: Int {
    times_listed(number, result) == if is_open(cases, number) { 1 } else { 0 }
  }

  claim every stop in result { all_may_share_a_stop(stop, cases, reach) }

  numbers = open_cases_by_precision(cases)
  var stops = List<Stop>(), first_cases = PlaceMap()
  for done, number in numbers {
    invariant every other: Int {
      times_listed(other, stops) == numbers[..done].count_of(other)
    }

    invariant every stop in stops { all_may_share_a_stop(stop, cases, reach) }
    invariant has_each_stop(first_cases, stops, cases, reach)

    hole = cases[number].hole
    if find_stop_for(hole, stops, first_cases, cases, reach) is some(at) {
      prove every other in stops[at] {
        may_share_a_stop(cases[other].hole.sightings, hole.sightings, reach)
      } by {
        rules.sharing_a_stop_is_mutual(hole.sightings, cases[other].hole.sightings, reach)
      }

      stops[at].push(number)
    } else {
      first_cases.put(stops.size, hole.capped_location(reach))
      stops.push([number])
    }
  }

  stops
}

fn open_cases_by_precision(cases: Map<Int, Case>) -> List<Int> {
  claim every number: Int {
    result.count_of(number) == if is_open(cases, number) { 1 } else { 0 }
  }

  claim every number in result { is_open(cases, number) }

  numbers = cases.keys().filter(number => cases[number].is_open)
  prove every number: Int {
    cases.keys().count_of(number) == if cases.has(number) { 1 } else { 0 }
  }

  numbers.sorted_by(number => (cases[number].hole.location.uncertainty, number))
}

fn find_stop_for(
  hole: Hole,
  stops: [Stop],
  first_cases: PlaceMap,
  cases: Map<Int, Case>,
  reach: Reach,
) -> Int? {
  proved require every stop in stops { all_may_share_a_stop(stop, cases, reach) }
  proved require has_each_stop(first_cases, stops, cases, reach)
  claim if result is some(at) {
    0 <= at < stops.size and may_join(hole, stops[at], cases, reach)
  }

  // If the hole may join any stop, it gets the nearest, or the one started first in a tie.
  claim every other, stop in stops {
    if may_join(hole, stop, cases, reach) {
      result is some(at)
        and (squared_gap(hole.location.point, cases[stops[at][0]].hole.location.point), at)
          <= (squared_gap(hole.location.point, cases[stop[0]].hole.location.point), other)
    }
  }

  nearby = first_cases.near(hole.capped_location(reach), reach.tolerance)

  // The search misses no stop that the hole may join, since that takes being near its first case.
  prove every at, stop in stops {
    if may_share_a_stop(hole.sightings, lines_of(cases, stop[0]), reach) { nearby.has(at) }
  }

  choices = nearby.filter(
    at => stops[at].all(other => hole.may_share_a_stop_with(cases[other].hole, reach))
  )
  prove every at, stop in stops {
    if may_join(hole, stop, cases, reach) { choices.has(at) }
  }

  point = hole.location.point
  choices.min_by(at => (point.squared_distance(cases[stops[at][0]].hole.location.point), at))
}

// The rest are terms for the claims above.

pub spec fn times_listed(number: Int, stops: [Stop]) -> Int {
  stops.sum(stop => stop.count_of(number))
}

// The cases are open, and every two of them may share a stop.
pub spec fn all_may_share_a_stop(stop: [Int], cases: Map<Int, Case>, reach: Reach) -> Bool {
  (every number in stop { is_open(cases, number) }) and every a in stop {
    every b in stop {
      a == b or may_share_a_stop(lines_of(cases, a), lines_of(cases, b), reach)
    }
  }
}

// The hole may share a stop with every case that's there.
spec fn may_join(hole: Hole, stop: [Int], cases: Map<Int, Case>, reach: Reach) -> Bool {
  every number in stop {
    may_share_a_stop(hole.sightings, lines_of(cases, number), reach)
  }
}

// Under each stop's index is the capped location of its first case, and there's nothing else.
spec fn has_each_stop(
  first_cases: PlaceMap,
  stops: [Stop],
  cases: Map<Int, Case>,
  reach: Reach,
) -> Bool {
  every at: Int {
    first_cases.positions.get(at)
      == if stops.get(at) is some(stop) and cases.get(stop[0]) is some(first) {
        first.hole.capped_location(reach)
      } else {
        none
      }
  }
}
