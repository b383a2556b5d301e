// A casebook, with what a work list needs to know of its cases and stamping doesn't.
import json { RawJson }
import ./cases { Casebook, Stamp, is_open, lines_of }
import ./lines { Wording }
import ./places { PlaceMap }
import ./rules { farthest_neighbor, lie_within }
import ./sightings { Position, Reach, Sighting }

// A case's most precise location and its first street, as they were written.
pub data Address { location: Position, lat: RawJson, lon: RawJson, street: RawJson? = none }

// A case's reports since it was last closed.
pub data Waiting {
  reports: Int = 0,
  first_report: Int,  // how many reports came before these in the log
  since: RawJson,
  has_failed_patch: Bool = false,
}

pub type Backlog {
  pub readonly book: Casebook,
  pub readonly waiting: Map<Int, Waiting> = Map(),    // for each open case
  pub readonly addresses: Map<Int, Address> = Map(),  // for closed cases too, since they may reopen
  pub readonly reports_seen: Int = 0,

  // The open cases that haven't been passed by. The others needn't be found by each later repair.
  not_passed_by: PlaceMap = PlaceMap(),
}
  claim every number: Int { @waiting.has(number) == is_open(@book.cases, number) }
  claim every number, case in @book.cases {
    @addresses.get(number) is some(address) and address.location == case.hole.location
  }
  claim every number, _ in @addresses { number <= @book.history.size }
  claim every number, position in @not_passed_by.positions {
    @waiting.has(number) and is_located_at(position, number, @book)
  }

pub fn Backlog.new(reach: Reach, patch_window: Duration) -> Backlog {
  Backlog { book: Casebook(reach, patch_window) }
}

pub fn Backlog.advance_to(edit self, time: Moment) {
  claim identical(@waiting, old @waiting) and identical(@not_passed_by, old @not_passed_by)

  @book.advance_to(time)
  drop_forgotten(edit @addresses, @book)
}

// This visits every address, so it waits until most of them are of forgotten cases.
fn drop_forgotten(edit addresses: Map<Int, Address>, book: Casebook) {
  claim every number, _ in book.cases {
    identical(addresses.get(number), (old addresses).get(number))
  }

  if addresses.size > 2 * book.cases.size {
    addresses.retain((number, _) => book.cases.has(number))
  }
}

pub fn Backlog.report(edit self, sighting: Sighting, wording: Wording, quoted_case: Int? = none) {
  claim any Casebook.report(_, _, quote) returned stamp {
    quote == quoted_case and follows_report(old self, self, stamp)
  }

  Stamp { number, status } = @book.report(sighting, quoted_case)
  hole = @book.cases[number].hole
  update_address(edit @addresses, number, hole.location, sighting, wording)
  edit waiting = @waiting.get_or_insert_by(number, () => Waiting {
    first_report: @reports_seen,
    since: wording.time,
  })

  waiting.reports += 1
  if status == :possible_failed_patch { waiting.has_failed_patch = true }
  @reports_seen += 1
  @not_passed_by.put(number, hole.capped_location(@book.reach))
}

pub fn Backlog.repair_at(edit self, sighting: Sighting, wording: Wording) {
  claim any Casebook.repair_at(_, _) returned stamp { follows_repair(old self, self, stamp) }
  claim every Casebook.repair_at(_, _) returned stamp {
    passes_by_nothing_far(old self, self, stamp.number)
  }

  number = @book.repair_at(sighting).number
  update_address(edit @addresses, number, @book.cases[number].hole.location, sighting, wording)
  @waiting.swap_remove(number)
  pass_by_neighbors(edit @not_passed_by, number, @book)
}

pub fn Backlog.repair_of(edit self, number: Int, position: Position?) {
  claim any Casebook.repair_of(_, _, _) returned stamp { follows_repair(old self, self, stamp) }
  claim passes_by_nothing_far(old self, self, number)

  // A mistyped number leaves no trace, even for the hole that gets it later.
  claim if not (1 <= number <= old @book.history.size) { identical(self, old self) }

  if @book.repair_of(number, position).status != :closed { return }
  @waiting.swap_remove(number)
  pass_by_neighbors(edit @not_passed_by, number, @book)
}

pub fn Backlog.is_passed_by(self, number: Int) -> Bool {
  @waiting.has(number) and not @not_passed_by.positions.has(number)
}

fn pass_by_neighbors(edit not_passed_by: PlaceMap, repaired: Int, book: Casebook) {
  proved require book.cases.has(repaired)
  proved require every number, position in not_passed_by.positions {
    number == repaired or is_located_at(position, number, book)
  }

  claim every number: Int {
    not_passed_by.positions.get(number)
      == if number == repaired or are_neighbors(repaired, number, book) {
        none
      } else {
        (old not_passed_by).positions.get(number)
      }
  }

  not_passed_by.remove(repaired)
  hole = book.cases[repaired].hole
  neighbors = not_passed_by.near(hole.capped_location(book.reach), book.reach.max_radius)
    .filter(number => hole.is_neighbor_of(book.cases[number].hole, book.reach))
  prove every number: Int {
    neighbors.has(number)
      == (not_passed_by.positions.has(number) and are_neighbors(repaired, number, book))
  }

  for at, number in neighbors {
    invariant every other: Int {
      not_passed_by.positions.get(other)
        == if other == repaired or neighbors[..at].has(other) {
          none
        } else {
          (old not_passed_by).positions.get(other)
        }
    }

    not_passed_by.remove(number)
  }
}

// `location` is the case's, now that the sighting has been filed under it.
fn update_address(
  edit addresses: Map<Int, Address>,
  number: Int,
  location: Position,
  sighting: Sighting,
  wording: Wording,
) {
  claim every other: Int {
    other == number or identical(addresses.get(other), (old addresses).get(other))
  }

  claim addresses.get(number) is some(updated) and updated.location == location

  edit address = addresses.get_or_insert_by(number, () => Address {
    location,
    lat: wording.lat,
    lon: wording.lon,
  })

  // If the case has moved, it was this line that moved it.
  if address.location != location {
    address = Address { ..address, location, lat: wording.lat, lon: wording.lon }
  }

  if address.street is none and sighting.street is not none { address.street = wording.street }
}

// The rest are terms for the claims above.

spec fn is_located_at(position: Position, number: Int, book: Casebook) -> Bool {
  book.cases.get(number) is some(case) and case.hole.capped_location(book.reach) == position
}

spec fn are_neighbors(one: Int, other: Int, book: Casebook) -> Bool {
  rules.are_neighbors(lines_of(book.cases, one), lines_of(book.cases, other), book.reach)
}

pub spec fn Backlog.waiting_reports(self, number: Int) -> Int {
  @waiting.get(number)?.reports else 0
}

pub spec fn Backlog.has_failed_patch(self, number: Int) -> Bool {
  @waiting.get(number) is some(waiting) and waiting.has_failed_patch
}

// The report is waiting under its stamp's number, and no other case has changed.
pub spec fn follows_report(before: Backlog, after: Backlog, stamp: Stamp) -> Bool {
  after.waiting_reports(stamp.number) == before.waiting_reports(stamp.number) + 1
    and after.has_failed_patch(stamp.number)
      == (before.has_failed_patch(stamp.number) or stamp.status == :possible_failed_patch)
    and every number: Int {
      (number == stamp.number or identical(after.waiting.get(number), before.waiting.get(number)))
        and after.is_passed_by(number) == (number != stamp.number and before.is_passed_by(number))
    }
}

// Only a repair that's `closed` ends its case's wait, and passes by the open neighbors.
pub spec fn follows_repair(before: Backlog, after: Backlog, stamp: Stamp) -> Bool {
  is_closed = stamp.status == :closed
  every number: Int {
    if is_closed and number == stamp.number {
      not after.waiting.has(number)
    } else {
      is_passed_now =
        is_closed and after.waiting.has(number) and are_neighbors(stamp.number, number, after.book)
      identical(after.waiting.get(number), before.waiting.get(number))
        and after.is_passed_by(number) == (before.is_passed_by(number) or is_passed_now)
    }
  }
}

// No case is so vague that a repair can pass by a hole in another district.
pub spec fn passes_by_nothing_far(before: Backlog, after: Backlog, repaired: Int) -> Bool {
  (cases, reach) = (after.book.cases, after.book.reach)
  every number: Int {
    if after.is_passed_by(number) and not before.is_passed_by(number) {
      lie_within(farthest_neighbor(reach), lines_of(cases, repaired), lines_of(cases, number))
    }
  }
}
