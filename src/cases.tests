import ./samples { seen_at, usual_reach }

fn numbers_for(sightings: [Sighting]) -> List<Int> {
  var book = Casebook(usual_reach)
  sightings.map(sighting => book.report(sighting).number)
}

test "the first report of a hole is new, and the next is a repeat" {
  var book = Casebook(usual_reach)
  expect book.report(seen_at(0)) == Stamp { number: 1, status: :new }
  expect book.report(seen_at(500)) == Stamp { number: 2, status: :new }
  expect book.report(seen_at(5)) == Stamp { number: 1, status: :repeat }
}

test "the nearest case wins, and a tie goes to the older one" {
  expect numbers_for([seen_at(0), seen_at(40), seen_at(21), seen_at(19), seen_at(20)])
    == [1, 2, 2, 1, 1]
}

test "a nearer case across the road is passed over" {
  north = seen_at(0, going: :north)
  expect numbers_for([north, seen_at(9, going: :south), seen_at(9, going: :north)]) == [1, 2, 1]
}

test "a street full of vague reports isn't one case" {
  expect numbers_for(List.filled_by(7, i => seen_at(20 * i, 100 - i))) == [1, 1, 1, 2, 2, 2, 3]
}
