// What the work list says of each stop, and their order.
import json { Json, RawJson }
import ./backlog { Backlog }
import ./stops { Stop }

// These are in the list's order.
type Status = possible_failed_patch | open | maybe_repaired

// One line of the list.
data Row {
  cases: List<Int>,
  lat: RawJson,
  lon: RawJson,
  uncertainty: Int,  // in meters
  street: RawJson?,
  direction: Text?,
  reports: Int,
  since: RawJson,
  status: Status,
}

Row is Json { writes_null = true }

data Listing { row: Row, first_report: Int }

pub fn text(backlog: Backlog) -> Text {
  listings(backlog).map(listing => "{json.encode(listing.row)}\n").join("")
}

fn listings(backlog: Backlog) -> List<Listing> {
  stops.plan(backlog.book.cases, backlog.book.reach.max_radius)
    .map(stop => describe(stop, backlog))
    .sorted_by(listing => (Int(listing.row.status), -listing.row.reports, listing.first_report))
}

fn describe(stop: Stop, backlog: Backlog) -> Listing {
  address = backlog.addresses[stop[0]]
  longest_waiting = stop.sorted_by(number => backlog.waiting[number].first_report)[0]
  sides = stop.flat_map(number => backlog.book.cases[number].hole.sides)
  row = Row {
    cases: stop.sorted(),
    lat: address.lat,
    lon: address.lon,
    uncertainty: address.location.uncertainty.ceil_div(100),
    street: stop.filter_map(number => backlog.addresses[number].street).first(),
    direction: sides.first().map(side => side.direction.short_name.upper_ascii()),
    reports: stop.sum(number => backlog.waiting[number].reports),
    since: backlog.waiting[longest_waiting].since,
    status: status_of(stop, backlog),
  }

  Listing { row, first_report: backlog.waiting[longest_waiting].first_report }
}

fn status_of(stop: Stop, backlog: Backlog) -> Status {
  if stop.all(number => backlog.is_passed_by(number)) { return :maybe_repaired }
  if stop.any(number => backlog.waiting[number].has_failed_patch) { return :possible_failed_patch }
  :open
}
