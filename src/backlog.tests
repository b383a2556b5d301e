import ./samples { day, position_at, seen_at, usual_reach, worded }

fn backlog_of(reports: [Sighting]) -> Backlog {
  var backlog = Backlog(usual_reach, 24h * 30)
  backlog.advance_to(day(0))
  for index, sighting in reports { backlog.report(sighting, worded(index + 1)) }
  backlog
}

test "an address has the earliest of the most precise locations, and the first street" {
  backlog = backlog_of([
    seen_at(0, 9, street: "unknown"),
    seen_at(1, 9, street: "Main"),
    seen_at(2, 4, street: "Main St"),
    seen_at(3, 4),
  ])
  address = backlog.addresses[1]
  expect address.lat.text() == "3" and address.lon.text() == "3" and address.street?.text() == "2"
}

test "only the reports since a case was last closed are waiting" {
  var backlog = backlog_of([seen_at(0), seen_at(0)])
  expect backlog.waiting[1].reports == 2 and backlog.waiting[1].since.text() == "1"
  if each(true, false) {
    backlog.repair_at(seen_at(0), worded(3))
  } else {
    backlog.repair_of(1, none)
  }

  expect backlog.waiting.is_empty()
  backlog.report(seen_at(0), worded(4))
  expect backlog.waiting[1].reports == 1 and backlog.waiting[1].since.text() == "4"
}

test "a repair that's too far away leaves the reports waiting" {
  var backlog = backlog_of([seen_at(0)])
  backlog.repair_of(1, position_at(900, 0))
  expect backlog.waiting[1].reports == 1
}

test "a failed patch is remembered for as long as its report waits" {
  var backlog = backlog_of([seen_at(0)])
  expect not backlog.waiting[1].has_failed_patch
  backlog.repair_of(1, none)
  for time in [day(1), day(99)] {
    backlog.advance_to(time)
    backlog.report(seen_at(0), worded(2))
    expect backlog.waiting[1].has_failed_patch
  }
}

test "the addresses of forgotten cases don't pile up" {
  var backlog = backlog_of(List.filled_by(10, i => seen_at(1000 * i)))
  for number in 1..=8 { backlog.repair_of(number, none) }
  backlog.advance_to(day(20))
  backlog.repair_of(9, none)
  backlog.advance_to(day(31))
  expect backlog.addresses.keys() == [9, 10]
}

test "a repair passes by a case, even if its own was never reported or is closed already" {
  var backlog = backlog_of([seen_at(150, 3000)])
  backlog.repair_at(seen_at(0), worded(2))
  expect backlog.is_passed_by(1)
  backlog.report(seen_at(150, 3000), worded(3))
  expect not backlog.is_passed_by(1)
  backlog.repair_of(2, none)
  backlog.report(seen_at(0), worded(5))
  expect backlog.is_passed_by(1) and not backlog.is_passed_by(2)
}

test "a repair's own line counts in finding its case's neighbors" {
  var backlog = backlog_of([seen_at(0, 40), seen_at(100, going: :north)])
  (repair, is_passed_by) =
    each((seen_at(0, 40), true), (seen_at(0, 39), false), (seen_at(0, 40, going: :south), false))
  backlog.repair_at(repair, worded(3))
  expect backlog.is_passed_by(2) == is_passed_by
}
