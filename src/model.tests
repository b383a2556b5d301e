// Compares the casebook with a slow model that's written from README.md. The model keeps every line
// for good, and works each answer out from all of them.
import random
import ./cases { Casebook, Stamp, Status }
import ./geo { Point }
import ./holes { Reach, Sighting }
import ./sides { Direction, Side }
import ./streets { Street }

const patch_days = 3

data History { sightings: List<Sighting> = [], repair_days: List<Int> = [], is_open: Bool = true }
data Model { reach: Reach, today: Int = 0, histories: List<History> = [] }

fn square(n: Int) -> Int { n * n }

fn squared_gap(a: Sighting, b: Sighting) -> Int {
  square(a.point.x - b.point.x) + square(a.point.y - b.point.y) + square(a.point.z - b.point.z)
}

fn contradict(a: Sighting, b: Sighting) -> Bool {
  if a.street is some(one) and b.street is some(other) {
    if one.name != other.name { return true }
    if one.kind is not none and other.kind is not none and one.kind != other.kind { return true }
  }

  if a.side is some(one) and b.side is some(other) and (one.is_divided or other.is_divided) {
    return (Int(one.direction) - Int(other.direction)).floor_mod(8) is 2..=6
  }

  false
}

fn History.most_precise(self) -> Sighting {
  @sightings.sorted_by(sighting => sighting.uncertainty)[0]
}

fn History.was_just_repaired(self, today: Int) -> Bool {
  @repair_days.any(day => today <= day + patch_days)
}

fn History.is_remembered(self, today: Int) -> Bool { @is_open or @was_just_repaired(today) }

// Adds the sighting to its case, and returns that case's index.
fn Model.file(edit self, sighting: Sighting) -> Int {
  var matches = List<(Int, Int)>()
  for index, history in @histories {
    best = history.most_precise()
    gap = squared_gap(best, sighting)
    if not history.is_remembered(@today) { continue }
    if gap > square(best.uncertainty + sighting.uncertainty + @reach.tolerance) { continue }
    if squared_gap(history.sightings[0], sighting) > square(@reach.max_radius) { continue }
    if history.sightings.any(earlier => contradict(earlier, sighting)) { continue }
    matches.push((gap, index))
  }

  if matches.is_empty() { @histories.push(History {}) }
  chosen = if matches.is_empty() { @histories.size - 1 } else { matches.sorted()[0].1 }
  @histories[chosen].sightings.push(sighting)
  chosen
}

fn Model.report(edit self, sighting: Sighting) -> Stamp {
  index = @file(sighting)
  edit history = @histories[index]
  history.is_open = true
  var status = Status.repeat
  if history.sightings.size == 1 { status = :new }
  if history.was_just_repaired(@today) { status = :possible_failed_patch }
  Stamp { number: index + 1, status }
}

fn Model.repair(edit self, index: Int) -> Stamp {
  edit history = @histories[index]
  if not history.is_remembered(@today) { return Stamp { number: index + 1, status: :forgotten } }
  history.is_open = false
  history.repair_days.push(@today)
  Stamp { number: index + 1, status: :closed }
}

// Whole numbers in a small space make ties and exact limits common.
fn any_sighting(edit rng: random.Rng, spread: Int) -> Sighting {
  street_names = ["", "", "Main", "Main St", "Main Ave", "Oak St"]
  side = Side { direction: Direction.all[rng.below(8)], is_divided: rng.below(2) == 0 }
  Sighting {
    point: Point {
      x: rng.below(2 * spread + 1) - spread,
      y: rng.below(2 * spread + 1) - spread,
      z: rng.below(2 * spread + 1) - spread,
    },
    uncertainty: rng.below(6),
    street: Street.read(street_names[rng.below(6)]),
    side: if rng.below(3) == 0 { none } else { side },
  }
}

test "the casebook agrees with the model" (seed: u16) {
  var rng = random.new(seed)
  reach = Reach { max_radius: rng.below(9), tolerance: rng.below(3) }
  spread = rng.below(12)
  var book = Casebook(reach, 24h * patch_days), model = Model { reach }
  for _ in 0..120 {
    if rng.below(8) == 0 { model.today += rng.below(4) }
    book.advance_to(Moment.epoch() + 24h * model.today)
    sighting = any_sighting(edit rng, spread)
    match rng.below(6) {
      0 => {
        index = model.file(sighting)
        expect book.repair_at(sighting) == model.repair(index)
      }
      1 if not model.histories.is_empty() => {
        index = rng.below(model.histories.size)
        expect book.repair_of(index + 1) == model.repair(index)
      }
      else => expect book.report(sighting) == model.report(sighting)
    }
  }
}
