// Compares the casebook with a slow model that's written from README.md. The model keeps every line
// for good, and works each answer out from all of them.
import random
import ./cases { Casebook, Stamp, Status }
import ./geo { Point }
import ./holes { Position, Reach, Sighting }
import ./sides { Direction, Side }
import ./streets { Street }

const patch_days = 3

// What a caller means by a street's name. Each part is a row of the spellings below, and the model
// never sees how it's written.
data Name { base: Size, kind: Size?, compass_point: Size? }

const base_spellings: List<List<Text>> = [
  ["Main", "MAIN", "Ma\u{200b}in"],
  ["St Charles", "Saint Charles"],
  ["Old Court", "Old Ct."],
  ["Eleventh", "11th"],
  ["O'Neil", "ONeil"],
  ["St John's", "St Johns"],
  ["Indian Trail Ridge", "Indian Trl Ridge"],
  ["North Shore", "N Shore"],
]

const kind_spellings: List<List<Text>> = [["St", "Street"], ["Ave", "Av."], ["Trail", "Trl"]]

const compass_spellings: List<List<Text>> = [
  ["N", "North"],
  ["S.", "South"],
  ["W", "West"],
  ["NW", "N.W.", "Northwest", "North-West"],
]

data Line { point: Point, uncertainty: Int, street: Name?, side: Side? }
data History { sightings: List<Line> = [], repair_days: List<Int> = [], is_open: Bool = true }
data Model { reach: Reach, today: Int = 0, histories: List<History> = [] }

fn square(n: Int) -> Int { n * n }

fn squared_gap(a: Line, b: Line) -> Int {
  square(a.point.x - b.point.x) + square(a.point.y - b.point.y) + square(a.point.z - b.point.z)
}

fn clash(a: Size?, b: Size?) -> Bool { a is not none and b is not none and a != b }

fn differ(a: Name, b: Name) -> Bool {
  a.base != b.base or clash(a.kind, b.kind) or clash(a.compass_point, b.compass_point)
}

fn contradict(a: Line, b: Line) -> Bool {
  if a.street is some(one) and b.street is some(other) and differ(one, other) { return true }
  if a.side is some(one) and b.side is some(other) and (one.is_divided or other.is_divided) {
    return (Int(one.direction) - Int(other.direction)).floor_mod(8) is 2..=6
  }

  false
}

fn History.most_precise(self) -> Line { @sightings.sorted_by(sighting => sighting.uncertainty)[0] }

fn History.was_just_repaired(self, today: Int) -> Bool {
  @repair_days.any(day => today <= day + patch_days)
}

fn History.is_remembered(self, today: Int) -> Bool { @is_open or @was_just_repaired(today) }

// Adds the sighting to its case, and returns that case's index.
fn Model.file(edit self, sighting: Line) -> Int {
  var matches = List<(Int, Int)>()
  for index, history in @histories {
    best = history.most_precise()
    gap = squared_gap(best, sighting)
    if not history.is_remembered(@today) { continue }
    is_near_best = gap <= square(best.uncertainty + sighting.uncertainty + @reach.tolerance)
    least_gap = history.sightings.map(earlier => squared_gap(earlier, sighting)).sorted()[0]
    if not is_near_best and least_gap > square(@reach.tolerance) { continue }
    if squared_gap(history.sightings[0], sighting) > square(@reach.max_radius) { continue }
    if history.sightings.any(earlier => contradict(earlier, sighting)) { continue }
    matches.push((gap, index))
  }

  if matches.is_empty() { @histories.push(History {}) }
  chosen = if matches.is_empty() { @histories.size - 1 } else { matches.sorted()[0].1 }
  @histories[chosen].sightings.push(sighting)
  chosen
}

fn Model.report(edit self, sighting: Line) -> Stamp {
  index = @file(sighting)
  edit history = @histories[index]
  history.is_open = true
  var status = Status.repeat
  if history.sightings.size == 1 { status = :new }
  if history.was_just_repaired(@today) { status = :possible_failed_patch }
  Stamp { number: index + 1, status }
}

fn Model.repair(edit self, index: Int, worked_at: Line? = none) -> Stamp {
  edit history = @histories[index]
  if not history.is_remembered(@today) { return Stamp { number: index + 1, status: :forgotten } }
  best = history.most_precise()
  if worked_at is some(line)
      and squared_gap(best, line)
        > square(best.uncertainty + line.uncertainty + @reach.max_radius) {
    return Stamp { number: index + 1, status: :too_far }
  }

  history.is_open = false
  history.repair_days.push(@today)
  Stamp { number: index + 1, status: :closed }
}

fn any_name(edit rng: random.Rng, usual_base: Size) -> Name {
  Name {
    base: if rng.below(4) == 0 { rng.below(base_spellings.size) } else { usual_base },
    kind: if rng.below(2) == 0 { none } else { rng.below(kind_spellings.size) },
    compass_point: if rng.below(2) == 0 { none } else { rng.below(compass_spellings.size) },
  }
}

fn one_of(edit rng: random.Rng, spellings: [Text]) -> Text { spellings[rng.below(spellings.size)] }

fn any_spelling(edit rng: random.Rng, street: Name?) -> Text {
  name = street else return one_of(edit rng, ["", "\u{200b}", "unknown", " UNKNOWN ", "N/A", "n/a"])
  var text = one_of(edit rng, base_spellings[name.base])
  if name.kind is some(row) { text.add(" {one_of(edit rng, kind_spellings[row])}") }
  row = name.compass_point else return text
  point = one_of(edit rng, compass_spellings[row])
  if rng.below(2) == 0 { "{point} {text}" } else { "{text} {point}" }
}

// Whole numbers in a small space make ties and exact limits common.
fn any_line(edit rng: random.Rng, spread: Int, usual_base: Size) -> Line {
  side = Side { direction: Direction.all[rng.below(8)], is_divided: rng.below(2) == 0 }
  Line {
    point: Point {
      x: rng.below(2 * spread + 1) - spread,
      y: rng.below(2 * spread + 1) - spread,
      z: rng.below(2 * spread + 1) - spread,
    },
    uncertainty: rng.below(6),
    street: if rng.below(3) == 0 { none } else { any_name(edit rng, usual_base) },
    side: if rng.below(3) == 0 { none } else { side },
  }
}

fn as_read(edit rng: random.Rng, line: Line) -> Sighting {
  street = Street.read(any_spelling(edit rng, line.street))
  Sighting { point: line.point, uncertainty: line.uncertainty, street, side: line.side }
}

test "two names agree, however they're written, unless a part of them differs" (seed: u16) {
  var rng = random.new(seed)
  for base in 0..base_spellings.size {
    names = List.filled_by(12, _ => any_name(edit rng, base))
    read = names.map(name => Street.read(any_spelling(edit rng, name)) else panic("it has words"))
    for i, one in names {
      for j, other in names {
        expect read[i].agrees_with(read[j]) == not differ(one, other)
      }
    }
  }
}

test "the casebook agrees with the model" (seed: u16) {
  var rng = random.new(seed)
  reach = Reach { max_radius: rng.below(9), tolerance: rng.below(3) }
  spread = rng.below(12)
  usual_base = rng.below(base_spellings.size)
  var book = Casebook(reach, 24h * patch_days), model = Model { reach }
  for _ in 0..120 {
    if rng.below(8) == 0 { model.today += rng.below(4) }
    book.advance_to(Moment.epoch() + 24h * model.today)
    line = any_line(edit rng, spread, usual_base)
    sighting = as_read(edit rng, line)
    match rng.below(6) {
      0 => {
        index = model.file(line)
        expect book.repair_at(sighting) == model.repair(index)
      }
      1 if not model.histories.is_empty() => {
        index = rng.below(model.histories.size)
        if rng.below(2) == 0 {
          expect book.repair_of(index + 1, none) == model.repair(index)
        } else {
          position = Position { point: line.point, uncertainty: line.uncertainty }
          expect book.repair_of(index + 1, position) == model.repair(index, worked_at: line)
        }
      }
      else => expect book.report(sighting) == model.report(line)
    }
  }
}
