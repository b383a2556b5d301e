// The cases that are remembered, and the choice of a case for each report and repair.
import ./grid { Cell, Grid }
import ./holes { Hole }
import ./rules { fits_with, is_too_far, may_share_a_case, most_precise_index, squared_gap }
import ./sightings { Position, Reach, Sighting }

pub type Status = new | repeat | possible_failed_patch | closed | forgotten | too_far | no_such_case
pub data Stamp { number: Int, status: Status }

pub data Case { hole: Hole, is_open: Bool = true, repaired_at: Moment? = none }

data Repair { time: Moment, number: Int }

// Where a sighting was filed.
data Filing { number: Int, is_new: Bool }

// A line's time is before the previous line's.
pub type OutOfOrder {}

pub type Casebook {
  pub readonly reach: Reach,
  patch_window: Duration,  // how long a repair counts as recent
  pub readonly now: Moment = earliest,
  pub readonly cases: Map<Int, Case> = Map(),
  last_number: Int = 0,
  grid: Grid,                               // the cases by their first locations
  recent_repairs: Deque<Repair> = Deque(),  // oldest first

  // For each number that was ever given, from 1 up, the sightings that were stamped with it.
  pub readonly history: ProofOnly<List<List<Sighting>>> = proof_only([]),
}
  claim every sightings in @history { may_share_a_case(sightings, @reach.max_radius) }
  claim @history.size == @last_number
  claim every number, case in @cases {
    1 <= number <= @last_number and case.hole.sightings == @history[number - 1]
  }
  claim @grid.radius == @reach.max_radius
  claim every number, case in @cases { @grid.holds(number, case.hole.first_point) }

  // The grid has no forgotten case, so whatever a search finds can be looked up.
  claim every number: Int {
    every cell: Cell {
      if @grid.is_in(number, cell) {
        @cases.get(number) is some(case) and cell == @grid.cell_at(case.hole.first_point)
      }
    }
  }

  // Every closed case has its turn in the queue.
  claim every number, case in @cases {
    case.is_open
      or (case.repaired_at is some(time) and @recent_repairs.items().has(Repair { time, number }))
  }
  claim is_in_order(@recent_repairs.items(), @now)

  // The claims here measure by these fields, so nothing may shift them.
  claim every method { @reach == old @reach and @patch_window == old @patch_window }
  claim every method except [advance_to] { @now == old @now }

  claim every method { keeps_every_line(old @history, @history) }

// This is before the year 0, so no line's time is earlier.
const earliest = Moment.from_seconds(-100_000_000_000)

pub fn Casebook.new(reach: Reach, patch_window: Duration) -> Casebook {
  claim result.reach == reach and result.patch_window == patch_window
  claim result.history.size == 0 and result.now == earliest

  Casebook { reach, patch_window, grid: Grid(reach.max_radius) }
}

pub fn Casebook.advance_to(edit self, time: Moment) {
  claim fails == (time < old @now)
  claim if fails { identical(self, old self) }
  claim @history == old @history
  claim every number, _ in @cases { (old @cases).has(number) }

  // A case is forgotten exactly when it's closed and its repair is no longer recent.
  claim if succeeds {
    @now == time and every number, case in old @cases {
      if case.is_open or @was_just_repaired(case) {
        @cases.get(number) == case
      } else {
        not @cases.has(number)
      }
    }
  }

  if time < @now { fail OutOfOrder {} }
  @now = time
  while @recent_repairs.first() is some(oldest)
      and not is_recent(oldest.time, time, @patch_window) {
    // Cases are only ever removed, and only stale ones.
    invariant every number, case in @cases { (old @cases).get(number) == case }
    invariant every number, case in old @cases {
      @cases.has(number) or not (case.is_open or @was_just_repaired(case))
    }

    @forget_if_stale(oldest.number)
    @recent_repairs.pop_front()
  }
}

// Since the repair that was queued, the case may have been reopened, repaired again or forgotten.
fn Casebook.forget_if_stale(edit self, number: Int) {
  case = @cases.get(number) else return
  if case.is_open or is_recent(case.repaired_at, @now, @patch_window) { return }
  @grid.remove(number, case.hole.first_point)
  @cases.swap_remove(number)
}

pub fn Casebook.report(edit self, sighting: Sighting, quoted_case: Int? = none) -> Stamp {
  claim was_filed(old self, self, result.number, sighting)
  claim keeps_best_location(old self, self, result.number, sighting)

  // A report joins the case that it quotes, if it may. Otherwise it's matched by its position, and
  // gets a new number only if it fits no case that's remembered.
  claim if (old self).may_follow_quote(quoted_case, sighting) {
    result.number == quoted_case and result.status != :new
  } else {
    (old self).is_right_case(result.number, sighting)
      and (result.status == :new) == not (old self).has_fit(sighting)
  }

  claim (result.status == :new) == not (old @cases).has(result.number)

  // A report that's sent again never starts a new case while its first case is remembered.
  claim every number, _ in old @cases {
    if (old @history)[number - 1].has(sighting) { result.status != :new }
  }

  claim (result.status == :possible_failed_patch)
    == ((old @cases).get(result.number) is some(case) and @was_just_repaired(case))
  claim @cases.get(result.number) is some(case)
    and case.is_open
    and case.repaired_at == (old @cases).get(result.number)?.repaired_at
  claim changes_only(result.number, old self, self)

  Filing { number, is_new } = @file(sighting, quoted_case)
  if is_new { return Stamp { number, status: :new } }
  edit case = @cases[number]
  case.is_open = true
  is_patched = is_recent(case.repaired_at, @now, @patch_window)
  Stamp { number, status: if is_patched { :possible_failed_patch } else { :repeat } }
}

// A closed case can be the nearest, so a notice that's sent twice doesn't close a neighbor. A hole
// that nobody reported gets a case too, since its patch may fail.
pub fn Casebook.repair_at(edit self, sighting: Sighting) -> Stamp {
  claim was_filed(old self, self, result.number, sighting)
  claim keeps_best_location(old self, self, result.number, sighting)
  claim (old self).is_right_case(result.number, sighting)
  claim result.status == :closed
  claim @has_just_closed(result.number) and changes_only(result.number, old self, self)

  @close(@file(sighting, quoted_case: none).number)
}

pub fn Casebook.repair_of(edit self, number: Int, position: Position?) -> Stamp {
  claim @history == old @history
  claim result.number == number
  claim if not (1 <= number <= @history.size) {
    identical(self, old self) and result.status == :no_such_case
  } else if not (old @cases).has(number) {
    identical(self, old self) and result.status == :forgotten
  } else if position is some(place) and is_too_far(@history[number - 1], place, @reach.max_radius) {
    identical(self, old self) and result.status == :too_far
  } else {
    result.status == :closed and @has_just_closed(number)
  }

  claim changes_only(number, old self, self)

  if not 1 <= number <= @last_number { return Stamp { number, status: :no_such_case } }
  case = @cases.get(number) else return Stamp { number, status: :forgotten }
  if position is some(place) and not case.hole.could_be_at(place, @reach.max_radius) {
    return Stamp { number, status: :too_far }
  }

  @close(number)
}

fn Casebook.close(edit self, number: Int) -> Stamp {
  proved require @cases.has(number)

  edit case = @cases[number]
  case.is_open = false
  case.repaired_at = @now
  @recent_repairs.push_back(Repair { time: @now, number })
  Stamp { number, status: :closed }
}

fn is_recent(repaired_at: Moment?, now: Moment, patch_window: Duration) -> Bool {
  repaired_at is some(time) and now - time <= patch_window
}

// Adds the sighting to its case.
fn Casebook.file(edit self, sighting: Sighting, quoted_case: Int?) -> Filing {
  claim was_filed(old self, self, result.number, sighting)
  claim if (old self).may_follow_quote(quoted_case, sighting) {
    result.number == quoted_case
  } else {
    (old self).is_right_case(result.number, sighting)
      and result.is_new == not (old self).has_fit(sighting)
  }

  claim result.is_new == not (old @cases).has(result.number)

  known = @case_by_quote(sighting, quoted_case) else @nearest_fit(sighting)
  number = known else return Filing { number: @start_case(sighting), is_new: true }
  @cases[number].hole.add(sighting)
  @history = proof_only(@history.with_item_at(number - 1, @history[number - 1] + [sighting]))
  Filing { number, is_new: false }
}

// A number can be misheard, so not even a quote takes a case across the road, onto another street
// or beyond its radius.
fn Casebook.case_by_quote(self, sighting: Sighting, quoted_case: Int?) -> Int? {
  claim result == if @may_follow_quote(quoted_case, sighting) { quoted_case } else { none }

  number = try quoted_case
  case = try @cases.get(number)
  if case.hole.fits(sighting, @reach, is_quoted: true) { number } else { none }
}

fn Casebook.nearest_fit(self, sighting: Sighting) -> Int? {
  claim (result is not none) == @has_fit(sighting)
  claim if result is some(number) { @is_nearest_fit(number, sighting) }

  point = sighting.position.point
  @grid.near(point)
    .filter(number => @cases[number].hole.fits(sighting, @reach))
    .min_by(number => (point.squared_distance(@cases[number].hole.location.point), number))
}

fn Casebook.start_case(edit self, sighting: Sighting) -> Int {
  @last_number += 1
  @history = proof_only(@history + [[sighting]])
  @cases[@last_number] = Case { hole: Hole(sighting) }
  @grid.add(@last_number, sighting.position.point)
  @last_number
}

// The rest are terms for the claims above.

pub spec fn is_open(cases: Map<Int, Case>, number: Int) -> Bool {
  cases.get(number) is some(case) and case.is_open
}

// A case that isn't remembered has none.
pub spec fn lines_of(cases: Map<Int, Case>, number: Int) -> [Sighting] {
  if cases.get(number) is some(case) { case.hole.sightings } else { [] }
}

spec fn is_in_order(repairs: [Repair], now: Moment) -> Bool {
  every j in 0..repairs.size {
    repairs[j].time <= now and every i in 0..j { repairs[i].time <= repairs[j].time }
  }
}

spec fn keeps_every_line(before: [List<Sighting>], after: [List<Sighting>]) -> Bool {
  before.size <= after.size and every i in 0..before.size { before[i].is_prefix_of(after[i]) }
}

spec fn Casebook.was_just_repaired(self, case: Case) -> Bool {
  case.repaired_at is some(time) and @now.micros() - time.micros() <= @patch_window.micros()
}

spec fn changes_only(number: Int, before: Casebook, after: Casebook) -> Bool {
  every other: Int {
    other == number or after.cases.get(other) == before.cases.get(other)
  }
}

pub spec fn Casebook.has_just_closed(self, number: Int) -> Bool {
  @cases.get(number) is some(case) and not case.is_open and case.repaired_at == @now
}

spec fn Casebook.is_fit(self, number: Int, sighting: Sighting) -> Bool {
  @cases.has(number) and fits_with(@history[number - 1], sighting, @reach)
}

spec fn Casebook.has_fit(self, sighting: Sighting) -> Bool {
  any number, _ in @cases { @is_fit(number, sighting) }
}

spec fn Casebook.squared_gap_to(self, number: Int, sighting: Sighting) -> Int {
  sightings = @history[number - 1]
  squared_gap(sighting.position.point, sightings[most_precise_index(sightings)].position.point)
}

// A tie goes to the older case, which has the lower number.
spec fn Casebook.is_nearest_fit(self, number: Int, sighting: Sighting) -> Bool {
  @is_fit(number, sighting) and every other, _ in @cases {
    if @is_fit(other, sighting) {
      gap = @squared_gap_to(number, sighting)
      other_gap = @squared_gap_to(other, sighting)
      gap < other_gap or (gap == other_gap and number <= other)
    }
  }
}

spec fn Casebook.is_right_case(self, number: Int, sighting: Sighting) -> Bool {
  if @has_fit(sighting) { @is_nearest_fit(number, sighting) } else { number == @history.size + 1 }
}

// The quoted case is remembered, and would break no rule if it had this sighting too.
spec fn Casebook.may_follow_quote(self, quoted_case: Int?, sighting: Sighting) -> Bool {
  quoted_case is some(number)
    and @cases.has(number)
    and may_share_a_case(@history[number - 1] + [sighting], @reach.max_radius)
}

// The sighting was added under this number, which was either given before or is the next one, and
// nothing else in the history changed.
pub spec fn was_filed(before: Casebook, after: Casebook, number: Int, sighting: Sighting) -> Bool {
  if 1 <= number <= before.history.size {
    after.history
      == before.history.with_item_at(number - 1, before.history[number - 1] + [sighting])
  } else {
    number == before.history.size + 1 and after.history == before.history + [[sighting]]
  }
}

spec fn keeps_best_location(
  before: Casebook,
  after: Casebook,
  number: Int,
  seen: Sighting,
) -> Bool {
  earlier = before.cases.get(number).map(case => case.hole.location)
  after.cases.get(number) is some(case)
    and case.hole.location == rules.more_precise(earlier, seen.position)
}
