import ./samples { seen_at, usual_reach }
import ./sightings { Sighting }

// Each sighting is a case of its own, numbered from 1.
fn stops_for(sightings: [Sighting], closed: Int? = none) -> List<Stop> {
  var by_number = Map<Int, Case>()
  for index, sighting in reverse sightings {
    by_number[index + 1] = Case { hole: Hole(sighting), is_open: index + 1 != closed }
  }

  plan(by_number, usual_reach)
}

test "the most precise case starts a stop, or the lower number in a tie" {
  expect stops_for([seen_at(70, 80), seen_at(0, 5), seen_at(9, 5)]) == [[2, 3, 1]]
}

test "a closed case is in no stop" {
  expect stops_for([seen_at(70, 80), seen_at(0, 5)], closed: 2) == [[1]]
}

test "two cases in a stop may be apart by their uncertainties and the tolerance" {
  expect stops_for([seen_at(0, 3), seen_at(each(-15, 15), 7)]) == [[1, 2]]
  expect stops_for([seen_at(0, 3), seen_at(each(-16, 16), 7)]) == [[1], [2]]
}

test "an uncertainty counts as at most twice the maximum radius" {
  expect stops_for([seen_at(0, 3000), seen_at(205, each(100, 101, 3000))]).size == 1
  expect stops_for([seen_at(0, 3000), seen_at(206, each(100, 101, 3000))]).size == 2
}

test "the whole uncertainty decides which case starts a stop" {
  expect stops_for([seen_at(0, 3000), seen_at(90, 2000)]) == [[2, 1]]
}

test "a case has to be close to every case in its stop" {
  expect stops_for([seen_at(0, 0), seen_at(4, 0), seen_at(-2, 0)]) == [[1, 2], [3]]
}

test "a case with no direction doesn't bring two sides of a road into one stop" {
  expect stops_for([seen_at(0), seen_at(0, going: :north), seen_at(0, going: :south)])
    == [[1, 2], [3]]
}

test "a case takes the nearest stop, or the one started first in a tie" {
  two_stops: List<Sighting> = [seen_at(0, 2), seen_at(200, 1)]
  expect stops_for(two_stops + [seen_at(99, 3000)]) == [[2], [1, 3]]
  expect stops_for(two_stops + [seen_at(each(100, 101), 3000)]) == [[2, 3], [1]]
}

test "a nearer stop on another street is passed over" {
  on_oak = seen_at(0, 3000, street: "Oak")
  expect stops_for([seen_at(0, street: "Main"), seen_at(110, street: "Oak"), on_oak])
    == [[1], [2, 3]]
}
