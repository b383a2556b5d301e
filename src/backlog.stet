// A casebook, with what a work list needs to know of its cases and stamping doesn't.
import json { RawJson }
import ./cases { Casebook, Stamp }
import ./holes { Position, Reach, Sighting }
import ./lines { Wording }
import ./places { PlaceMap }

// A case's most precise location and its first street, as they were written.
pub data Address { location: Position, lat: RawJson, lon: RawJson, street: RawJson? = none }

// A case's reports since it was last closed.
pub data Waiting {
  reports: Int = 0,
  first_report: Int,  // how many reports came before these in the log
  since: RawJson,
  has_failed_patch: Bool = false,
}

pub type Backlog {
  pub readonly book: Casebook,
  pub readonly waiting: Map<Int, Waiting> = Map(),    // for each open case
  pub readonly addresses: Map<Int, Address> = Map(),  // for closed cases too, since they may reopen
  pub readonly reports_seen: Int = 0,

  // The open cases that haven't been passed by. The others needn't be found by each later repair.
  unvisited: PlaceMap = PlaceMap(),
}

pub fn Backlog.new(reach: Reach, patch_window: Duration) -> Backlog {
  Backlog { book: Casebook(reach, patch_window) }
}

pub fn Backlog.advance_to(edit self, time: Moment) {
  @book.advance_to(time)

  // This visits every address, so it waits until most of them are of forgotten cases.
  if @addresses.size > 2 * @book.cases.size {
    @addresses.retain((number, _) => @book.cases.has(number))
  }
}

pub fn Backlog.report(edit self, sighting: Sighting, wording: Wording) {
  Stamp { number, status } = @book.report(sighting)
  update_address(edit @addresses, number, sighting, wording)
  edit waiting = @waiting.get_or_insert_by(number, () => Waiting {
    first_report: @reports_seen,
    since: wording.time,
  })

  waiting.reports += 1
  if status == :possible_failed_patch { waiting.has_failed_patch = true }
  @reports_seen += 1
  @unvisited.put(number, @book.cases[number].hole.location())
}

pub fn Backlog.repair_at(edit self, sighting: Sighting, wording: Wording) {
  number = @book.repair_at(sighting).number
  update_address(edit @addresses, number, sighting, wording)
  @waiting.swap_remove(number)
  visit(edit @unvisited, number, @book)
}

pub fn Backlog.repair_of(edit self, number: Int, position: Position?) {
  if @book.repair_of(number, position).status != :closed { return }
  @waiting.swap_remove(number)
  visit(edit @unvisited, number, @book)
}

pub fn Backlog.is_passed_by(self, number: Int) -> Bool {
  @waiting.has(number) and not @unvisited.positions.has(number)
}

// A crew that repairs a case passes by its neighbors.
fn visit(edit unvisited: PlaceMap, repaired: Int, book: Casebook) {
  unvisited.remove(repaired)
  hole = book.cases[repaired].hole
  max_radius = book.reach.max_radius
  for place in unvisited.places.near(hole.location(), max_radius) {
    if hole.is_neighbor_of(book.cases[place.number].hole, max_radius) {
      unvisited.remove(place.number)
    }
  }
}

fn update_address(
  edit addresses: Map<Int, Address>,
  number: Int,
  sighting: Sighting,
  wording: Wording,
) {
  location = Position { point: sighting.point, uncertainty: sighting.uncertainty }
  edit address = addresses.get_or_insert_by(number, () => Address {
    location,
    lat: wording.lat,
    lon: wording.lon,
  })

  if location.uncertainty < address.location.uncertainty {
    address = Address { ..address, location, lat: wording.lat, lon: wording.lon }
  }

  if address.street is none and sighting.street is not none { address.street = wording.street }
}
