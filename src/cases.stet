// The cases that are remembered, and the choice of a case for each report and repair.
import ./grid { Grid }
import ./holes { Hole, Reach, Sighting }

pub type Status = new | repeat | possible_failed_patch | closed | forgotten
pub data Stamp { number: Int, status: Status }

type Case { hole: Hole, is_open: Bool = true, repaired_at: Moment? = none }

data Repair { time: Moment, number: Int }

pub table Refusal | message: Str {
  out_of_order    | "its time is before the previous line's"
  no_such_case    | "no case has had that number"
}

pub type Casebook {
  reach: Reach,
  patch_window: Duration,  // how long a repair counts as recent
  now: Moment = earliest,
  cases: Map<Int, Case> = Map(),
  last_number: Int = 0,
  grid: Grid,                               // the cases by their first locations
  recent_repairs: Deque<Repair> = Deque(),  // oldest first
}

// This is before the year 0, so no line's time is earlier.
const earliest = Moment.from_seconds(-100_000_000_000)

pub fn Casebook.new(reach: Reach, patch_window: Duration) -> Casebook {
  Casebook { reach, patch_window, grid: Grid(reach.max_radius) }
}

pub fn Casebook.advance_to(edit self, time: Moment) {
  if time < @now { fail Refusal.out_of_order }
  @now = time
  while @recent_repairs.first() is some(oldest)
      and not is_recent(oldest.time, time, @patch_window) {
    @forget_if_stale(oldest.number)
    @recent_repairs.pop_front()
  }
}

// Since the repair that was queued, the case may have been reopened, repaired again or forgotten.
fn Casebook.forget_if_stale(edit self, number: Int) {
  case = @cases.get(number) else return
  if case.is_open or is_recent(case.repaired_at, @now, @patch_window) { return }
  @grid.remove(number, case.hole.first_point)
  @cases.swap_remove(number)
}

pub fn Casebook.report(edit self, sighting: Sighting) -> Stamp {
  number = @nearest_fit(sighting) else return Stamp { number: @start_case(sighting), status: :new }
  edit case = @cases[number]
  case.hole.add(sighting)
  case.is_open = true
  is_patched = is_recent(case.repaired_at, @now, @patch_window)
  Stamp { number, status: if is_patched { :possible_failed_patch } else { :repeat } }
}

// A closed case can be the nearest, so a notice that's sent twice doesn't close a neighbor. A hole
// that nobody reported gets a case too, since its patch may fail.
pub fn Casebook.repair_at(edit self, sighting: Sighting) -> Stamp {
  number = @nearest_fit(sighting) else @start_case(sighting)
  @cases[number].hole.add(sighting)
  @close(number)
}

pub fn Casebook.repair_of(edit self, number: Int) -> Stamp {
  if not 1 <= number <= @last_number { fail Refusal.no_such_case }
  if @cases.has(number) { @close(number) } else { Stamp { number, status: :forgotten } }
}

fn Casebook.close(edit self, number: Int) -> Stamp {
  edit case = @cases[number]
  case.is_open = false
  case.repaired_at = @now
  @recent_repairs.push_back(Repair { time: @now, number })
  Stamp { number, status: :closed }
}

fn is_recent(repaired_at: Moment?, now: Moment, patch_window: Duration) -> Bool {
  repaired_at is some(time) and now - time <= patch_window
}

// A tie goes to the older case.
fn Casebook.nearest_fit(self, sighting: Sighting) -> Int? {
  @grid.near(sighting.point)
    .filter(number => @cases[number].hole.fits(sighting, @reach))
    .min_by(number => (sighting.point.squared_distance(@cases[number].hole.best_point), number))
}

fn Casebook.start_case(edit self, sighting: Sighting) -> Int {
  @last_number += 1
  @cases[@last_number] = Case { hole: Hole(sighting) }
  @grid.add(@last_number, sighting.point)
  @last_number
}
