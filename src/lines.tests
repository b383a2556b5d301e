import ./samples { seen_at }

const start = `{"type":"report","time":"1970-01-01T01:00:00+01:00","lat":45,"lon":-93.5`

fn sighting_with(members: Str) -> Sighting {
  :report(sighting, _) = read("{start}{members}}", 1000).event else panic("it's a report")
  sighting
}

fn problem(line: Str) -> Text {
  _ = read(line, 1000) catch e { return "{e}" }
  "none"
}

test "a report needs only a time and a position" {
  nothing = each("", `,"uncertainty":null,"street":"","direction":" ","divided":null`)
  position = Position { point: Point.at(45.0, -93.5), uncertainty: 1000 }
  expect read("{start}{nothing}}", 1000) == Entry {
    time: Moment.epoch(),
    event: :report(Sighting { position, street: none, side: none }, none),
  }
}

test "the optional fields are read" {
  expect sighting_with(`,"uncertainty":2.5`).position.uncertainty == 250
  expect sighting_with(`,"street":"Main St"`).street is some(street)
    and street == Street.read("Main St")
  expect sighting_with(`,"direction":"SB"`).side == Side { direction: :south, is_divided: true }
  expect sighting_with(`,"direction":"E","divided":false`).side
    == Side { direction: :east, is_divided: false }
}

fn quoting(value: Str) -> Text { "{start},\"quoted_case\":{value}}" }

fn quote_in(line: Str) -> Int? {
  :report(_, quoted_case) = read(line, 1000).event else panic("it's a report")
  quoted_case
}

test "a quoted number is read by its value" {
  expect quote_in(quoting(each("70", "70.00", "7e1", "0.07E+3", "7000e-02"))) == 70
}

test "a null, or a whole number that no case could have, counts as no quote" {
  huge = "9".repeat(400)
  value = each("null", "0", "-0.0e-5", "-7", "9223372036854775808", huge, "1.5e999", "1e{huge}")
  expect quote_in(quoting(value)) is none
}

test "any other quoted value is refused" {
  huge = "9".repeat(400)
  not_numbers: List<Text> = [`"7"`, `""`, `"9007199254740993"`, "true", "[7]", "\{}"]
  fractions: List<Text> = ["1.5", "-0.5", "70e-2", "7.0000000000000000001", "{huge}.5", "1e-{huge}"]
  for value in not_numbers + fractions {
    expect problem(quoting(value)) == `"quoted_case": must be a whole number`
  }
}

test "a quoted number is whole if it leaves no remainder" (thousandths: u16) {
  exponent = each(-2..=4)
  line = quoting("{thousandths / 1000}.{(thousandths % 1000).zero_pad(3)}e{exponent}")
  scaled = Int(thousandths) * 10.pow(exponent + 2)
  if scaled % 100_000 == 0 {
    expect (quote_in(line) else 0) == scaled / 100_000
  } else {
    expect quote_in(line) fails json.Error { path: "quoted_case", .. }
  }
}

test "a mistake is named" {
  expect problem("[]") == "must be a JSON object"
  expect problem("\{}") == `"time": is needed`
  expect problem(start.replace("report", "rumor") + "}") == `"type": must be report or repair`
  expect problem(`{"type":"report","time":"2027-01-07 08:30"}`)
    == `"time": must be a time such as 2027-01-07T08:30:00Z`
  expect problem(start.replace("45", "91") + "}") == `"lat": must be -90 to 90`
  expect problem(start.replace("-93.5", "-181") + "}") == `"lon": must be -180 to 180`
  expect problem(start.replace("45", "null") + "}") == `"lat": is null`
  expect problem(start + `,"uncertainty":-1}`) == `"uncertainty": must be 0 to 10000000 meters`
  expect problem(start + `,"direction":"up"}`)
    == `"direction": must be N, NE, E, SE, S, SW, W or NW`
  expect problem(start + `,"direction":"N","divided":"yes"}`) == `"divided": must be true or false`
}

fn time_of(text: Str) -> Moment {
  read(start.replace("1970-01-01T01:00:00+01:00", text) + "}", 0).time
}

test "a line in a leap second isn't later than the second after it" {
  expect time_of("2016-12-31T23:59:60.9Z") <= time_of("2017-01-01T00:00:00.1Z")
}

test "times that are in order are read in order, in any zone" (milliseconds: u16) {
  // Each row has a minute that ends in a leap second, the minute after it, and their zone.
  (minute, next_minute, zone) = each(
    ("2016-12-31T23:59", "2017-01-01T00:00", "Z"),
    ("2016-12-31 17:59", "2016-12-31 18:00", "-06:00"),
    ("2015-07-01T05:29", "2015-07-01T05:30", "+05:30"),
  )
  seconds = ["{minute}:59", "{minute}:60", "{next_minute}:00", "{next_minute}:01"]
  fractions = ["", ".{(milliseconds % 1000).zero_pad(3)}", ".999999999"]
  times = seconds.flat_map(second => fractions.map(part => time_of("{second}{part}{zone}")))
  expect times.is_sorted()

  // Any other second keeps its fraction.
  expect times[1] - times[0] == 1ms * (milliseconds % 1000)
  expect times[7] - times[0] == 1s + 1ms * (milliseconds % 1000)
}

test "a number that isn't finite is refused" {
  expect read(start.replace("45", each(`"NaN"`, `"Infinity"`, "1e999")) + "}", 0) fails _
}

test "a line can't be stamped twice" {
  expect problem(stamped(start + "}", :report(seen_at(0), none), Stamp { number: 1, status: :new }))
    == `"case": is already there, and can't change`
}

test "a repair that names its case keeps that number, and needs no position" {
  line = `{"type":"repair","time":"1970-01-01T00:00:00Z","case":7}`
  expect read(line, 0).event == :repair_of(7, none)
  output = stamped(line, :repair_of(7, none), Stamp { number: 7, status: :closed })
  expect output == line.replace("7}", `7,"case_status":"closed"}`)
  expect problem(output) == `"case_status": is already there, and can't change`
  expect read(line.replace("7}", each("null}", `"7"}`, "7.5}")), 0) fails json.Error {
    path: "case",
    ..,
  }
}

fn repair_with(members: Str) -> Text {
  `{"type":"repair","time":"1970-01-01T00:00:00Z","case":7,` + members + "}"
}

test "a repair that names its case has its position read as a report's is" {
  point = Point.at(1.0, 2.0)
  expect read(repair_with(`"lat":1,"lon":2`), 1000).event
    == :repair_of(7, Position { point, uncertainty: 1000 })
  expect read(repair_with(`"lat":1,"lon":2,"uncertainty":3`), 1000).event
    == :repair_of(7, Position { point, uncertainty: 300 })
  expect problem(repair_with(`"lon":2`)) == `"lat": is needed`
  expect problem(repair_with(`"lat":1,"lon":null`)) == `"lon": is null`
  expect problem(repair_with(`"lat":91,"lon":2`)) == `"lat": must be -90 to 90`
  expect problem(repair_with(`"lat":1,"lon":2,"uncertainty":-1`))
    == `"uncertainty": must be 0 to 10000000 meters`
}

test "a repair that names its case has no use for a street, a side or an uncertainty alone" {
  expect problem(repair_with(`"lat":1,"lon":2,"street":5,"direction":"up","divided":0`)) == "none"
  expect read(repair_with(`"lat":null,"uncertainty":-1`), 0).event == :repair_of(7, none)
}

// Each kind of line, with the fields that README.md and NOTES.md say are ignored in it.
fn ignored_fields() -> List<(Text, List<Text>)> {
  repair = start.replace("report", "repair")
  by_number = `{"type":"repair","time":"1970-01-01T00:00:00Z","case":7`
  always_by_number: List<Text> = ["street", "direction", "divided", "quoted_case"]
  var rows: List<(Text, List<Text>)> = [
    (by_number, always_by_number + ["uncertainty"]),
    (by_number + `,"lat":1,"lon":2`, always_by_number),
  ]
  for no_direction in ["", `,"direction":null`, `,"direction":""`, `,"direction":" \t"`] {
    rows.push((start + no_direction, ["divided"]))
    rows.push((repair + no_direction, ["divided", "quoted_case"]))
  }

  rows
}

test "a field that's ignored may have any value" (text: Text, number: Int) {
  odd_values: List<Text> = ["null", "true", "false", `""`, "1e999", "[[]]", `{"a":1}`]
  for (members, fields) in ignored_fields() {
    for field in fields {
      for value in odd_values + [json.encode(text), "{number}", "{number}.5"] {
        expect read("{members},\"{field}\":{value}}", 1000) == read("{members}}", 1000)
      }
    }
  }
}

test "a stamp leaves the rest of the line as it was" {
  expect stamped(` { "id": 1.50, "more": {"a":"\u00e9}"} } `, :report(seen_at(0), none), Stamp {
    number: 7,
    status: :repeat,
  }) == ` { "id": 1.50, "more": {"a":"\u00e9}"} ,"case":7,"case_status":"repeat"}`
}

test "a sighting's wording keeps its digits and escapes" {
  wording = read_wording(
    `{"x":{"lat":1}, "l\u0061t" : 4.50E1 ,"lon":-0.0,"time":"\u0032027","street": "Caf\u00e9\/é" }`
  )
  expect wording.lat.text() == "4.50E1" and wording.lon.text() == "-0.0"
  expect wording.time.text() == `"\u0032027"`
  expect wording.street?.text() == `"Caf\u00e9\/é"`
}

test "a sighting that can be read has a wording, whatever else its line holds" {
  members = each(
    `,"street":null`,
    `,"street":"Elm \ud800"`,
    `,"\ud800":"\udc00\u0000"`,
    `,"id":1e999,"Lat":1,"LON":2`,
    ",\"deep\":{"[".repeat(20_000)}\{\"a\":1,\"a\":2}{"]".repeat(20_000)}",
  )
  line = " \t{start}{members}} \r"
  expect problem(line) == "none"
  expect read_wording(line).lat.text() == "45"
}
