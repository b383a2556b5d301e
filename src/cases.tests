import ./samples { day, position_at, seen_at, usual_reach }

fn new_book() -> Casebook {
  var book = Casebook(usual_reach, 24h * 30)
  book.advance_to(day(0)) catch _ { panic("no time has passed yet") }
  book
}

fn numbers_for(sightings: [Sighting]) -> List<Int> {
  var book = new_book()
  sightings.map(sighting => book.report(sighting).number)
}

test "the first report of a hole is new, and the next is a repeat" {
  var book = new_book()
  expect book.report(seen_at(0)) == Stamp { number: 1, status: :new }
  expect book.report(seen_at(500)) == Stamp { number: 2, status: :new }
  expect book.report(seen_at(5)) == Stamp { number: 1, status: :repeat }
}

test "the nearest case wins, and a tie goes to the older one" {
  expect numbers_for([seen_at(0), seen_at(40), seen_at(21), seen_at(19), seen_at(20)])
    == [1, 2, 2, 1, 1]
}

test "a nearer case across the road is passed over" {
  north = seen_at(0, going: :north)
  expect numbers_for([north, seen_at(9, going: :south), seen_at(9, going: :north)]) == [1, 2, 1]
}

test "a street full of vague reports isn't one case" {
  expect numbers_for(List.filled_by(7, i => seen_at(20 * i, 100 - i))) == [1, 1, 1, 2, 2, 2, 3]
}

test "every report in the window after a repair is a possible failed patch" {
  var book = new_book()
  _ = book.report(seen_at(0))
  expect book.repair_at(seen_at(2)) == Stamp { number: 1, status: :closed }
  for time in [day(0), day(1), day(30)] {
    book.advance_to(time)
    expect book.report(seen_at(0)) == Stamp { number: 1, status: :possible_failed_patch }
  }

  book.advance_to(day(30) + 1us)
  expect book.report(seen_at(0)) == Stamp { number: 1, status: :repeat }
}

test "a closed case is forgotten after the window, and its number isn't used again" {
  var book = new_book()
  _ = book.report(seen_at(0))
  _ = book.repair_at(seen_at(0))
  book.advance_to(day(30))
  expect book.cases.size == 1
  book.advance_to(day(30) + 1us)
  expect book.cases.is_empty() and book.recent_repairs.is_empty()
  expect book.grid.near(seen_at(0).position.point).is_empty()
  expect book.report(seen_at(0)) == Stamp { number: 2, status: :new }
}

test "an open case is remembered for good" {
  var book = new_book()
  _ = book.report(seen_at(0))
  book.advance_to(day(2_000_000))
  expect book.report(seen_at(0)) == Stamp { number: 1, status: :repeat }
}

test "a second repair starts the window again" {
  var book = new_book()
  expect book.repair_at(seen_at(0)) == Stamp { number: 1, status: :closed }
  book.advance_to(day(20))
  _ = book.repair_at(seen_at(0))
  book.advance_to(day(50))
  expect book.report(seen_at(0)) == Stamp { number: 1, status: :possible_failed_patch }
}

test "a repair closes only its own case, even if it's sent twice" {
  var book = new_book()
  _ = book.report(seen_at(0, going: :north))
  _ = book.report(seen_at(30, going: :north))
  _ = book.report(seen_at(10, going: :south))
  for _ in 0..2 {
    expect book.repair_at(seen_at(10, going: :north)).number == 1
  }

  expect book.report(seen_at(30, going: :north)) == Stamp { number: 2, status: :repeat }
  expect book.report(seen_at(10, going: :south)) == Stamp { number: 3, status: :repeat }
}

test "a repair can name its case" {
  var book = new_book()
  _ = book.report(seen_at(0))
  number = each(-1, 0, 2)
  expect book.repair_of(number, none) == Stamp { number, status: :no_such_case }
  expect book.repair_of(1, none) == Stamp { number: 1, status: :closed }
  expect book.report(seen_at(0)) == Stamp { number: 1, status: :possible_failed_patch }
  _ = book.repair_of(1, none)
  book.advance_to(day(31))
  expect book.repair_of(1, none) == Stamp { number: 1, status: :forgotten }
}

test "a repair by number is measured from the most precise location, and doesn't move the case" {
  var book = new_book()
  for sighting in [seen_at(0, 40), seen_at(30, 2)] { _ = book.report(sighting) }
  expect book.repair_of(1, position_at(each(-24, 84), 1)).status == :too_far
  expect book.repair_of(1, position_at(each(-23, 83), 1)).status == :closed
  expect book.report(seen_at(-23, 1)) == Stamp { number: 2, status: :new }
}

test "a repair by number is allowed the whole of both uncertainties" {
  var book = new_book()
  _ = book.report(seen_at(0, 5000))
  expect book.repair_of(1, position_at(8051, 3000)).status == :too_far
  expect book.repair_of(1, position_at(8050, 3000)).status == :closed
}

test "a report joins the case that it quotes, though another is nearer or none fits" {
  var book = new_book()
  for position in [0, 40] { _ = book.report(seen_at(position, 1)) }
  expect book.report(seen_at(each(40, -50), 1), quoted_case: 1)
    == Stamp { number: 1, status: :repeat }
}

test "a quote doesn't take a case across the road, onto another street or beyond its radius" {
  var book = new_book()
  _ = book.report(seen_at(0, street: "Main St"))
  _ = book.report(seen_at(45, 1, street: "N Main St", going: :north), quoted_case: 1)
  stray = each(seen_at(0, going: :south), seen_at(0, street: "S Main St"), seen_at(51, 900))
  expect book.report(stray, quoted_case: 1) == Stamp { number: 2, status: :new }
  expect book.report(stray, quoted_case: 1) == Stamp { number: 2, status: :repeat }
}

test "a quote opens a closed case again, until it's forgotten" {
  var book = new_book()
  for position in [0, 1000] { _ = book.repair_at(seen_at(position)) }
  book.advance_to(day(30))
  expect book.report(seen_at(40), quoted_case: 1)
    == Stamp { number: 1, status: :possible_failed_patch }
  book.advance_to(day(30) + 1us)
  expect book.report(seen_at(-40), quoted_case: 1) == Stamp { number: 1, status: :repeat }
  expect book.report(seen_at(1000), quoted_case: 2) == Stamp { number: 3, status: :new }
}
