// The cases that are remembered, and the choice of a case for each report.
import ./holes { Hole, Reach, Sighting }

pub type Status = new | repeat
pub data Stamp { number: Int, status: Status }

type Case { hole: Hole }

pub table Refusal | message: Str {
  out_of_order    | "its time is before the previous line's"
}

pub type Casebook {
  reach: Reach,
  now: Moment = earliest,
  cases: Map<Int, Case> = Map(),
  last_number: Int = 0,
}

// This is before the year 0, so no line's time is earlier.
const earliest = Moment.from_seconds(-100_000_000_000)

pub fn Casebook.new(reach: Reach) -> Casebook { Casebook { reach } }

pub fn Casebook.advance_to(edit self, time: Moment) {
  if time < @now { fail Refusal.out_of_order }
  @now = time
}

pub fn Casebook.report(edit self, sighting: Sighting) -> Stamp {
  number = @nearest_fit(sighting) else return Stamp { number: @start_case(sighting), status: :new }
  @cases[number].hole.add(sighting)
  Stamp { number, status: :repeat }
}

// A tie goes to the older case.
fn Casebook.nearest_fit(self, sighting: Sighting) -> Int? {
  @cases.keys()
    .filter(number => @cases[number].hole.fits(sighting, @reach))
    .min_by(number => (sighting.point.squared_distance(@cases[number].hole.best_point), number))
}

fn Casebook.start_case(edit self, sighting: Sighting) -> Int {
  @last_number += 1
  @cases[@last_number] = Case { hole: Hole(sighting) }
  @last_number
}
