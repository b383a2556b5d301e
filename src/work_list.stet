// Takes a log's lines into a backlog, and lists its stops in order.
import json { Json, RawJson }
import ./backlog { Backlog }
import ./cases { Case, is_open, lines_of }
import ./geo { Length }
import ./lines
import ./rules { are_on_opposite_sides, lie_within, widest_stop }
import ./sightings { Reach }
import ./stops { Stop, all_may_share_a_stop }

// These are in the list's order.
type Status = possible_failed_patch | open | maybe_repaired

// One line of the list.
data Row {
  cases: List<Int>,
  lat: RawJson,
  lon: RawJson,
  uncertainty: Int,  // in meters
  street: RawJson?,
  direction: Text?,
  reports: Size,
  since: RawJson,
  status: Status,
}

Row is Json { writes_null = true }

data Listing { row: Row, first_report: Int }

pub fn record_line(edit backlog: Backlog, raw_line: [u8], default_uncertainty: Length) {
  claim if fails {
    lines.is_bad_line(lines.after_marks(raw_line), old backlog.book.now)
      or lines.read_wording failed _
  }

  line = lines.read_raw(raw_line, default_uncertainty) else return
  backlog.advance_to(line.entry.time)
  match line.entry.event {
    :report(sighting, quoted_case) =>
      backlog.report(sighting, lines.read_wording(line.text), quoted_case)
    :repair_at(sighting) => backlog.repair_at(sighting, lines.read_wording(line.text))
    :repair_of(number, position) => backlog.repair_of(number, position)
  }
}

pub fn text(backlog: Backlog) -> Text {
  listings(backlog).map(listing => "{json.encode(listing.row)}\n").join("")
}

fn listings(backlog: Backlog) -> List<Listing> {
  spec cases = backlog.book.cases
  spec reach = backlog.book.reach

  // Every open case is in exactly one stop, and no other case is listed.
  claim every number: Int {
    result.sum(listing => listing.row.cases.count_of(number))
      == if is_open(cases, number) { 1 } else { 0 }
  }

  // A crew closes all of a stop's numbers, so a second hole among them would be lost.
  claim every listing in result { all_may_share_a_stop(listing.row.cases, cases, reach) }

  // No report is so vague that it can lend its street to a stop in another district.
  claim every listing in result { spans_at_most(widest_stop(reach), listing.row.cases, cases) }
  claim every listing in result { is_on_one_side(listing.row.cases, backlog) }
  claim every listing in result { sums_up_its_cases(listing.row, backlog) }

  planned = stops.plan(backlog.book.cases, backlog.book.reach)
  prove every stop in planned { is_on_one_side(stop, backlog) }
  described = planned.map(stop => describe(stop, backlog))
  prove every number: Int {
    described.sum(listing => listing.row.cases.count_of(number))
      == stops.times_listed(number, planned)
  } by {
    // The two sums agree term by term. Without this, the proof takes a long search.
    prove every at, stop in planned {
      described[at].row.cases.count_of(number) == stop.count_of(number)
    }
  }

  prove every listing in described {
    spans_at_most(widest_stop(reach), listing.row.cases, cases)
  } by {
    a_stop_is_never_wider(listing.row.cases, cases, reach)
  }

  described.sorted_by(
    listing => (Int(listing.row.status), -listing.row.reports, listing.first_report)
  )
}

fn describe(stop: Stop, backlog: Backlog) -> Listing {
  proved require every number in stop { is_open(backlog.book.cases, number) }
  claim every number: Int { result.row.cases.count_of(number) == stop.count_of(number) }
  claim every number in result.row.cases { stop.has(number) }
  claim sums_up_its_cases(result.row, backlog)

  prove every number in stop {
    backlog.addresses.has(number) and backlog.waiting.has(number)
  }

  numbers = stop.sorted()
  address = backlog.addresses[stop[0]]
  longest_waiting = stop.sorted_by(number => backlog.waiting[number].first_report)[0]
  sides = stop.flat_map(number => backlog.book.cases[number].hole.sides)
  reports = numbers.sum(number => i128(backlog.waiting[number].reports))
  row = Row {
    cases: numbers,
    lat: address.lat,
    lon: address.lon,
    uncertainty: address.location.uncertainty.ceil_div(100),
    street: stop.filter_map(number => backlog.addresses[number].street).first(),
    direction: sides.first().map(side => side.direction.short_name.upper_ascii()),
    reports: Size.of(reports) else panic("no log has that many reports"),
    since: backlog.waiting[longest_waiting].since,
    status: status_of(numbers, backlog),
  }

  Listing { row, first_report: backlog.waiting[longest_waiting].first_report }
}

fn status_of(numbers: [Int], backlog: Backlog) -> Status {
  proved require every number in numbers { backlog.waiting.has(number) }

  if numbers.all(number => backlog.is_passed_by(number)) { return :maybe_repaired }
  if numbers.any(number => backlog.waiting[number].has_failed_patch) {
    return :possible_failed_patch
  }

  :open
}

// The rest are terms for the claims above.

spec fn spans_at_most(distance: Int, numbers: [Int], cases: Map<Int, Case>) -> Bool {
  every one in numbers {
    every other in numbers {
      lie_within(distance, lines_of(cases, one), lines_of(cases, other))
    }
  }
}

proof fn a_stop_is_never_wider(numbers: [Int], cases: Map<Int, Case>, reach: Reach) {
  claim if all_may_share_a_stop(numbers, cases, reach) {
    spans_at_most(widest_stop(reach), numbers, cases)
  }
}

// No two of the lines that were stamped with these numbers are across the road from each other.
spec fn is_on_one_side(numbers: [Int], backlog: Backlog) -> Bool {
  history = backlog.book.history
  (every number in numbers { 1 <= number <= history.size }) and every one in numbers {
    every other in numbers {
      every a in history[one - 1] {
        every b in history[other - 1] { not are_on_opposite_sides(a, b) }
      }
    }
  }
}

spec fn sums_up_its_cases(row: Row, backlog: Backlog) -> Bool {
  is_passed_by = every number in row.cases { backlog.is_passed_by(number) }
  has_failed_patch = any number in row.cases { backlog.has_failed_patch(number) }
  row.reports == row.cases.sum(number => backlog.waiting_reports(number)) and match row.status {
    :maybe_repaired => is_passed_by
    :possible_failed_patch => not is_passed_by and has_failed_patch
    :open => not is_passed_by and not has_failed_patch
  }
}
