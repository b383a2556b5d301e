// Compares the casebook and the work list with a slow model that's written from README.md. The
// model keeps every line for good, and works each answer out from all of them.
import random
import ./backlog { Backlog }
import ./cases { Casebook, Stamp, Status }
import ./geo { Point }
import ./samples { day, worded }
import ./sides { Direction, Side }
import ./sightings { Position, Reach, Sighting }
import ./streets { Street }
import ./work_list

const patch_days = 3

// What a caller means by a street's name. Each part is a row of the spellings below, and the model
// never sees how it's written.
data Name { base: Size, kind: Size?, compass_point: Size? }

const base_spellings: List<List<Text>> = [
  ["Main", "MAIN", "Ma\u{200b}in"],
  ["St Charles", "Saint Charles"],
  ["Old Court", "Old Ct."],
  ["Eleventh", "11th"],
  ["O'Neil", "ONeil"],
  ["St John's", "St Johns"],
  ["Indian Trail Ridge", "Indian Trl Ridge"],
  ["North Shore", "N Shore"],
]

const kind_spellings: List<List<Text>> = [["St", "Street"], ["Ave", "Av."], ["Trail", "Trl"]]

const compass_spellings: List<List<Text>> = [
  ["N", "North"],
  ["S.", "South"],
  ["W", "West"],
  ["NW", "N.W.", "Northwest", "North-West"],
]

data Line { position: Position, street: Name?, side: Side? }
data History { sightings: List<Line> = [], repair_days: List<Int> = [], is_open: Bool = true }
data Model { reach: Reach, today: Int = 0, histories: List<History> = [] }

fn square(n: Int) -> Int { n * n }

fn squared_gap(a: Line, b: Line) -> Int {
  (one, other) = (a.position.point, b.position.point)
  square(one.x - other.x) + square(one.y - other.y) + square(one.z - other.z)
}

fn clash(a: Size?, b: Size?) -> Bool { a is not none and b is not none and a != b }

fn differ(a: Name, b: Name) -> Bool {
  a.base != b.base or clash(a.kind, b.kind) or clash(a.compass_point, b.compass_point)
}

fn contradict(a: Line, b: Line) -> Bool {
  if a.street is some(one) and b.street is some(other) and differ(one, other) { return true }
  if a.side is some(one) and b.side is some(other) and (one.is_divided or other.is_divided) {
    return (Int(one.direction) - Int(other.direction)).floor_mod(8) is 2..=6
  }

  false
}

fn History.most_precise(self) -> Line {
  @sightings.sorted_by(sighting => sighting.position.uncertainty)[0]
}

fn History.was_just_repaired(self, today: Int) -> Bool {
  @repair_days.any(repaired => today <= repaired + patch_days)
}

fn History.is_remembered(self, today: Int) -> Bool { @is_open or @was_just_repaired(today) }

// Adds the sighting to its case, and returns that case's index.
fn Model.file(edit self, sighting: Line, quoted_case: Int? = none) -> Int {
  var matches = List<(Bool, Int, Int)>()
  for index, history in @histories {
    best = history.most_precise()
    gap = squared_gap(best, sighting)
    if not history.is_remembered(@today) { continue }
    is_near_best =
      gap <= square(best.position.uncertainty + sighting.position.uncertainty + @reach.tolerance)
    least_gap = history.sightings.map(earlier => squared_gap(earlier, sighting)).sorted()[0]
    is_quoted = quoted_case == index + 1
    if not is_quoted and not is_near_best and least_gap > square(@reach.tolerance) { continue }
    if squared_gap(history.sightings[0], sighting) > square(@reach.max_radius) { continue }
    if history.sightings.any(earlier => contradict(earlier, sighting)) { continue }
    matches.push((not is_quoted, gap, index))
  }

  if matches.is_empty() { @histories.push(History {}) }
  chosen = if matches.is_empty() { @histories.size - 1 } else { matches.sorted()[0].2 }
  @histories[chosen].sightings.push(sighting)
  chosen
}

fn Model.report(edit self, sighting: Line, quoted_case: Int? = none) -> Stamp {
  index = @file(sighting, quoted_case)
  edit history = @histories[index]
  history.is_open = true
  var status = Status.repeat
  if history.sightings.size == 1 { status = :new }
  if history.was_just_repaired(@today) { status = :possible_failed_patch }
  Stamp { number: index + 1, status }
}

fn Model.repair(edit self, index: Int, worked_at: Line? = none) -> Stamp {
  edit history = @histories.get(index)
    else return Stamp { number: index + 1, status: :no_such_case }
  if not history.is_remembered(@today) { return Stamp { number: index + 1, status: :forgotten } }
  best = history.most_precise()
  if worked_at is some(line)
      and squared_gap(best, line)
        > square(best.position.uncertainty + line.position.uncertainty + @reach.max_radius) {
    return Stamp { number: index + 1, status: :too_far }
  }

  history.is_open = false
  history.repair_days.push(@today)
  Stamp { number: index + 1, status: :closed }
}

fn any_name(edit rng: random.Rng, usual_base: Size) -> Name {
  Name {
    base: if rng.below(4) == 0 { rng.below(base_spellings.size) } else { usual_base },
    kind: if rng.below(2) == 0 { none } else { rng.below(kind_spellings.size) },
    compass_point: if rng.below(2) == 0 { none } else { rng.below(compass_spellings.size) },
  }
}

fn one_of(edit rng: random.Rng, spellings: [Text]) -> Text { spellings[rng.below(spellings.size)] }

fn any_spelling(edit rng: random.Rng, street: Name?) -> Text {
  name = street else return one_of(edit rng, ["", "\u{200b}", "unknown", " UNKNOWN ", "N/A", "n/a"])
  var text = one_of(edit rng, base_spellings[name.base])
  if name.kind is some(row) { text.add(" {one_of(edit rng, kind_spellings[row])}") }
  row = name.compass_point else return text
  point = one_of(edit rng, compass_spellings[row])
  if rng.below(2) == 0 { "{point} {text}" } else { "{text} {point}" }
}

// Whole numbers in a small space make ties and exact limits common.
fn any_line(edit rng: random.Rng, spread: Int, usual_base: Size) -> Line {
  side = Side { direction: Direction.all[rng.below(8)], is_divided: rng.below(2) == 0 }
  point = Point {
    x: rng.below(2 * spread + 1) - spread,
    y: rng.below(2 * spread + 1) - spread,
    z: rng.below(2 * spread + 1) - spread,
  }

  Line {
    position: Position { point, uncertainty: rng.below(6) },
    street: if rng.below(3) == 0 { none } else { any_name(edit rng, usual_base) },
    side: if rng.below(3) == 0 { none } else { side },
  }
}

// This may be the index of a number that was never given, from -1 up to the next two.
fn Model.any_index(self, edit rng: random.Rng) -> Int { rng.below(@histories.size + 4) - 2 }

// Half are of a case that began nearby. The rest are any number, even one that was never given.
fn Model.any_quote(self, edit rng: random.Rng, line: Line) -> Int? {
  if rng.below(2) == 0 { return rng.below(@histories.size + 3) - 1 }
  nearby = @numbers().filter(number => {
    squared_gap(@histories[number - 1].sightings[0], line) <= square(@reach.max_radius + 1)
  })

  if nearby.is_empty() { none } else { nearby[rng.below(nearby.size)] }
}

fn as_read(edit rng: random.Rng, line: Line) -> Sighting {
  street = Street.read(any_spelling(edit rng, line.street))
  Sighting { position: line.position, street, side: line.side }
}

test "two names agree, however they're written, unless a part of them differs" (seed: u16) {
  var rng = random.new(seed)
  for base in 0..base_spellings.size {
    names = List.filled_by(12, _ => any_name(edit rng, base))
    read = names.map(name => Street.read(any_spelling(edit rng, name)) else panic("it has words"))
    for i, one in names {
      for j, other in names {
        expect read[i].agrees_with(read[j]) == not differ(one, other)
      }
    }
  }
}

test "the casebook agrees with the model" (seed: u16) {
  has_quotes = each(false, true)
  var rng = random.new(seed)
  reach = Reach { max_radius: rng.below(9), tolerance: rng.below(3) }
  spread = rng.below(12)
  usual_base = rng.below(base_spellings.size)
  var book = Casebook(reach, 24h * patch_days), model = Model { reach }
  for _ in 0..120 {
    if rng.below(8) == 0 { model.today += rng.below(4) }
    book.advance_to(day(model.today))
    line = any_line(edit rng, spread, usual_base)
    sighting = as_read(edit rng, line)
    match rng.below(6) {
      0 => {
        index = model.file(line)
        expect book.repair_at(sighting) == model.repair(index)
      }
      1 => {
        index = model.any_index(edit rng)
        if rng.below(2) == 0 {
          expect book.repair_of(index + 1, none) == model.repair(index)
        } else {
          expect book.repair_of(index + 1, line.position) == model.repair(index, worked_at: line)
        }
      }
      2 | 3 if has_quotes => {
        quoted_case = model.any_quote(edit rng, line)
        expect book.report(sighting, quoted_case) == model.report(line, quoted_case)
      }
      else => expect book.report(sighting) == model.report(line)
    }
  }
}

// A line of the log, and the numbers of its case's neighbors just after it was stamped. A repair by
// number has no Line.
data Logged { line: Line?, stamp: Stamp, neighbors: List<Int> }

fn Model.best(self, number: Int) -> Line { @histories[number - 1].most_precise() }

fn Model.numbers(self) -> List<Int> { List.filled_by(@histories.size, index => index + 1) }

fn Model.are_close(self, a: Int, b: Int, margin: Int) -> Bool {
  limit =
    [a, b].sum(number => min(@best(number).position.uncertainty, 2 * @reach.max_radius)) + margin
  (ours, theirs) = (@histories[a - 1].sightings, @histories[b - 1].sightings)
  squared_gap(@best(a), @best(b)) <= square(limit)
    and not ours.any(one => theirs.any(other => contradict(one, other)))
}

fn Model.stops(self) -> List<List<Int>> {
  open = @numbers().filter(number => @histories[number - 1].is_open)
  var stops = List<List<Int>>()
  for number in open.sorted_by(number => @best(number).position.uncertainty) {
    var choices = List<(Int, Int)>()
    for index, stop in stops {
      if not stop.all(other => @are_close(number, other, @reach.tolerance)) { continue }
      choices.push((squared_gap(@best(number), @best(stop[0])), index))
    }

    if choices.is_empty() {
      stops.push([number])
    } else {
      stops[choices.sorted()[0].1].push(number)
    }
  }

  stops
}

// The line numbers, from 0, that were stamped with this case's number.
fn lines_of(number: Int, log: [Logged]) -> List<Int> {
  List.filled_by(log.size, at => at).filter(at => log[at].stamp.number == number)
}

fn waiting_reports(number: Int, log: [Logged]) -> List<Int> {
  stamped = lines_of(number, log)
  last_closed = stamped.last_where(at => log[at].stamp.status == :closed) else -1
  stamped.filter(at => at > last_closed and log[at].line is not none)
}

fn was_passed_by(number: Int, log: [Logged]) -> Bool {
  last_report = waiting_reports(number, log).last() else panic("the case is open")
  log[last_report..].any(later => later.stamp.status == :closed and later.neighbors.has(number))
}

// Returns the stop's line, after the keys that put it in order. A field that's copied is the number
// of the line that it came from.
fn Model.row_for(self, stop: [Int], log: [Logged]) -> (Int, Int, Int, Text) {
  best = @best(stop[0])
  located_by = lines_of(stop[0], log).filter(at => log[at].line == best)[0]
  var street = "null", direction = "null"
  for at in stop.flat_map(number => lines_of(number, log)).reversed() {
    line = log[at].line else continue
    if line.street is not none { street = "{at}" }
    side = line.side else continue
    direction = "\"{["N", "NE", "E", "SE", "S", "SW", "W", "NW"][Int(side.direction)]}\""
  }

  waiting = stop.flat_map(number => waiting_reports(number, log)).sorted()
  (rank, status) = if stop.all(number => was_passed_by(number, log)) {
    (3, "maybe_repaired")
  } else if waiting.any(at => log[at].stamp.status == :possible_failed_patch) {
    (1, "possible_failed_patch")
  } else {
    (2, "open")
  }

  meters = (best.position.uncertainty + 99) / 100
  text = "\{\"cases\":[{stop.sorted().map(number => "{number}").join(",")}],"
    + "\"lat\":{located_by},\"lon\":{located_by},\"uncertainty\":{meters},"
    + "\"street\":{street},\"direction\":{direction},"
    + "\"reports\":{waiting.size},\"since\":{waiting[0]},\"status\":\"{status}\"}\n"
  (rank, -waiting.size, waiting[0], text)
}

fn Model.work_list(self, log: [Logged]) -> Text {
  @stops().map(stop => @row_for(stop, log)).sorted().map(row => row.3).join("")
}

test "the work list agrees with the model" (seed: u16) {
  has_quotes = each(false, true)
  var rng = random.new(seed)
  reach = Reach { max_radius: rng.below(9), tolerance: rng.below(3) }
  spread = rng.below(20)
  usual_base = rng.below(base_spellings.size)
  var backlog = Backlog(reach, 24h * patch_days), model = Model { reach }, log = List<Logged>()
  for at in 0..90 {
    if rng.below(8) == 0 { model.today += rng.below(4) }
    backlog.advance_to(day(model.today))
    var line = any_line(edit rng, spread, usual_base)
    if rng.below(12) == 0 { line.position.uncertainty = 50 * rng.below(5) }
    sighting = as_read(edit rng, line)
    is_repair = rng.below(3) == 0
    is_by_number = is_repair and rng.below(2) == 0
    stamp = if is_by_number {
      index = model.any_index(edit rng)
      backlog.repair_of(index + 1, line.position)
      model.repair(index, worked_at: line)
    } else if is_repair {
      backlog.repair_at(sighting, worded(log.size))
      index = model.file(line)
      model.repair(index)
    } else {
      is_quoting = has_quotes and rng.below(2) == 0
      quoted_case = if is_quoting { model.any_quote(edit rng, line) } else { none }
      backlog.report(sighting, worded(log.size), quoted_case)
      model.report(line, quoted_case)
    }

    // The model's list is worked out as if a repair of no case had never been sent.
    if stamp.status != :no_such_case {
      neighbors =
        model.numbers().filter(other => model.are_close(stamp.number, other, reach.max_radius))
      log.push(Logged { line: if is_by_number { none } else { line }, stamp, neighbors })
    }

    if at % 15 == 14 { expect work_list.text(backlog) == model.work_list(log) }
  }
}
