// Runs whole logs through the real main, and judges them only by what it writes.
import json
import random
import time
import server/scenarios { run_command }
import ./command { report, with_tool }

const options = "--patch-days 2"

// A few days of lines on one block, so that cases compete, are repaired and are forgotten.
fn any_log(seed: u16) -> List<Text> {
  var rng = random.new(seed), now = Moment.epoch()
  List.filled_by(40, index => {
    now += 24h * (rng.below(4) / 3)
    start = "\{\"id\":{index},\"time\":\"{time.format(now)}\""
    if index > 0 and rng.below(10) == 0 { return "{start},\"type\":\"repair\",\"case\":1}" }
    kind = if rng.below(4) == 0 { "repair" } else { "report" }
    place = "\"lat\":{45.0 + 0.002 * rng.float()},\"lon\":{-93.0 + 0.0003 * rng.float()}"
    direction = ["", "N", "S"][rng.below(3)]
    details = "\"uncertainty\":{rng.below(60)},\"direction\":\"{direction}\""
    "{start},\"type\":\"{kind}\",{place},{details}}"
  })
}

fn quoting(line: Str, number: Int) -> Text {
  line.replace(`"report"`, "\"report\",\"quoted_case\":{number}")
}

// Every report quotes a number at random, so most of them are of some other hole.
fn with_quotes(log: [Text], seed: u16) -> List<Text> {
  var rng = random.new(seed)
  log.map(line => quoting(line, rng.below(12)))
}

fn plain_or_quoting_log(seed: u16) -> List<Text> {
  log = any_log(seed)
  if each(false, true) { with_quotes(log, seed) } else { log }
}

fn output_for(log: [Text]) -> List<Text> {
  run = run_command(options, input: log.join("\n"))
  expect run.exit_code == 0 and run.stderr == ""
  run.stdout.lines().map(line => "{line}")
}

test "adding lines to a log keeps the stamps of the earlier ones" (seed: u16) with scenarios {
  log = plain_or_quoting_log(seed)
  with_tool([], () => {
    whole = output_for(log)
    expect whole.size == log.size
    for size in 1..log.size by 6 { expect output_for(log[..size]) == whole[..size] }
  })
}

// Users rerun their old logs with each new version, so a change that fails here renumbers cases.
test "an old log keeps its numbers in this version" with scenarios {
  with_tool([], () => {
    numbers = output_for(any_log(3)).map(line => "{json.parse(line).at("case").int()}")
    expect numbers.join(" ")
      == "1 2 2 2 2 3 3 3 1 4 1 4 5 3 1 1 6 3 6 1 7 2 3 6 4 7 6 7 1 5 8 5 4 1 5 4 7 9 1 10"
  })
}

// Some of these miss a match that a person would make, but to mend that renumbers old logs too
// (NOTES.md). So could an upgrade of the library that drops accents.
test "an old log's street names agree as they always did" with scenarios {
  (first, second, second_number) = each(
    ("St Charles", "Saint Charles Ave", 1),
    ("County Road 5", "County Rd. 5", 1),
    ("Northwest Blvd", "North West Blvd", 1),
    ("Łódź Straße", "Lodz Strasse", 1),
    ("Hawaiʻi St", "Hawaii St", 1),
    ("N Main St", "Main St", 1),
    ("N Main St", "Main St N", 1),
    ("N St Charles", "N St Charles Ave", 1),
    ("Old Court", "Old Court Rd", 1),
    ("Eleventh St", "11th St", 1),
    ("5 St", "5th St", 2),
    ("Oak Trail", "Oak Trl", 1),
    ("Fort's Rd", "Forts Rd", 2),
    ("Main St", "Main St\u{200b}", 1),
    ("Main St", "unknown", 1),
    ("Lakeshore Dr", "Lake Shore Dr", 1),
    ("Westwood Dr", "West Wood Dr", 2),
    ("Broadway", "Broad Way", 2),
    ("Main St E", "Maine St", 1),
  )
  log = [first, second].map(street => report("01-07", "45", "\"street\":\"{street}\""))
  with_tool([], () => {
    expect json.parse(output_for(log)[1]).at("case").int() == second_number
  })
}

data Written { latitude: F64, longitude: F64, uncertainty: Int, direction: Text }

fn Written.read(line: Str) -> Written? {
  doc = json.parse(line)
  if not doc.at("lat").has_value() { return none }
  Written {
    latitude: doc.at("lat").decode<F64>(),
    longitude: doc.at("lon").decode<F64>(),
    uncertainty: doc.at("uncertainty").int(),
    direction: doc.at("direction").opt_text() else "",
  }
}

// This treats the block as flat, with the published lengths of a degree at 45 degrees north.
fn meters_between(a: Written, b: Written) -> F64 {
  north = (a.latitude - b.latitude) * 111_132.0
  east = (a.longitude - b.longitude) * 78_847.0
  (north * north + east * east).sqrt()
}

// The proofs begin once a line is parsed. This looks at the degrees and the words themselves.
test "no case that's written crosses the road or outgrows its radius" (seed: u16) with scenarios {
  log = plain_or_quoting_log(seed)
  with_tool([], () => {
    var cases = Map<Int, List<Written>>()
    for index, line in output_for(log) {
      expect line.starts_with(log[index].trim_suffix("}"))
      written = Written.read(line) else continue
      cases.get_or_insert(json.parse(line).at("case").int(), []).push(written)
    }

    for _, case in cases {
      expect case.all(written => meters_between(written, case[0]) < 50.02)
      directions = Set.of(case.map(written => written.direction))
      expect not (directions.has("N") and directions.has("S"))
    }
  })
}

fn stamps_for(log: [Text]) -> List<(Int, Text)> {
  output_for(log).map(line => {
    doc = json.parse(line)
    (doc.at("case").int(), "{doc.at("case_status").text()}")
  })
}

test "quoting the number that a report would get anyway changes no stamp" (seed: u16)
    with scenarios {
  log = any_log(seed)
  with_tool([], () => {
    stamps = stamps_for(log)
    quoted = List.filled_by(log.size, index => quoting(log[index], stamps[index].0))
    expect stamps_for(quoted) == stamps
  })
}

// Here every repair names case 1, wherever the crew worked, so most of the numbers are mistyped.
test "a repair only closes a hole that's near it, or else changes nothing" (seed: u16)
    with scenarios {
  log = any_log(seed).map(line => line.replace(`"repair","lat"`, `"repair","case":1,"lat"`))
  start = log.find_where(line => line.contains("report")) else panic("most lines are reports")
  with_tool([], () => {
    stamps = stamps_for(log[start..])
    var reports = List<Written>(), kept = List<Text>()
    for index, line in log[start..] {
      (number, status) = stamps[index]
      if status != "too_far" { kept.push(line) }
      if number != 1 or status == "forgotten" { continue }
      written = Written.read(line) else continue
      if line.contains("report") {
        reports.push(written)
        continue
      }

      best = reports.sorted_by(earlier => earlier.uncertainty)[0]
      excess = meters_between(written, best) - F64(written.uncertainty + best.uncertainty + 50)
      expect if status == "closed" { excess < 0.02 } else { status == "too_far" and excess > -0.02 }
    }

    expect stamps_for(kept) == stamps.filter(stamp => stamp.1 != "too_far")
  })
}

test "the work list has just the cases and reports that the stamps leave open" (seed: u16)
    with scenarios {
  log = plain_or_quoting_log(seed)
  with_tool([], () => {
    var waiting = Map<Int, Int>(), directions = Set<(Int, Text)>()
    for index, (number, status) in stamps_for(log) {
      if log[index].contains("report") { waiting.increment(number) }
      if status == "closed" { waiting.swap_remove(number) }
      if Written.read(log[index]) is some(written) { directions.add((number, written.direction)) }
    }

    run = run_command("--work-list {options}", input: log.join("\n"))
    expect run.exit_code == 0 and run.stderr == ""
    var listed = List<Int>()
    for line in run.stdout.lines() {
      stop = json.parse(line)
      numbers = stop.at("cases").decode<List<Int>>()
      listed.extend(numbers)
      expect stop.at("reports").int() == numbers.sum(number => waiting[number])
      expect not ["N", "S"].all(way => numbers.any(number => directions.has((number, way))))
    }

    expect listed.sorted() == waiting.keys().sorted()
  })
}

// The mistyped number may be one that the very next line is given.
test "repairs of numbers that weren't given yet change no other stamp, and no stop" (seed: u16)
    with scenarios {
  log = plain_or_quoting_log(seed)
  with_tool([], () => {
    var rng = random.new(seed), last_number = 0, mistyped = List<Text>(), expected = List<Text>()
    for index, stamped in output_for(log) {
      doc = json.parse(stamped)
      number = [last_number + 1, last_number + 2, 0, -last_number, Int.max_value()][rng.below(5)]
      place = if rng.below(2) == 0 { "" } else { `,"lat":45.001,"lon":-93,"uncertainty":500` }
      slip = "\{\"type\":\"repair\",\"time\":\"{doc.at("time").text()}\",\"case\":{number}{place}"
      mistyped.extend(["{slip}}", log[index]])
      expected.extend(["{slip},\"case_status\":\"no_such_case\"}", stamped])
      last_number = max(last_number, doc.at("case").int())
    }

    expect output_for(mistyped) == expected
    expect run_command("--work-list {options}", input: mistyped.join("\n"))
      == run_command("--work-list {options}", input: log.join("\n"))
  })
}

// The most precise line of each case, and the earliest in a tie.
fn locations_in(stamped: [Text]) -> Map<Int, Written> {
  var locations = Map<Int, Written>()
  for line in stamped {
    written = Written.read(line) else continue
    edit best = locations.get_or_insert(json.parse(line).at("case").int(), written)
    if written.uncertainty < best.uncertainty { best = written }
  }

  locations
}

test "a crew that's sent to a stop could find each of its holes there" (seed: u16) with scenarios {
  log = plain_or_quoting_log(seed)
  with_tool([], () => {
    locations = locations_in(output_for(log))
    run = run_command("--work-list {options}", input: log.join("\n"))
    expect run.exit_code == 0 and run.stderr == ""
    for line in run.stdout.lines() {
      stop = Written.read(line) else panic("a stop has a position")
      for number in json.parse(line).at("cases").decode<List<Int>>() {
        hole = locations[number]
        expect meters_between(stop, hole) < F64(stop.uncertainty + hole.uncertainty + 5) + 0.02
      }
    }
  })
}
