// These tests run the real main on a simulated machine.
import server/scenarios { CommandResult, becomes_true, run_command, start_command }

fn with_tool(scene: fn()) {
  scenarios.run(main, autostart: false, files: [("in", report(1, 0) + "\n")], scene)
}

// A line for a day in January, at some meters north of a fixed point.
fn line_for(kind: Str, day: Int, meters: Int, members: Str, centimeters: Int = 0) -> Text {
  time = "2027-01-{day.zero_pad(2)}T08:00:00Z"
  latitude = 45.0 + F64(100 * meters + centimeters) / 11_113_200.0
  "\{\"type\":\"{kind}\",\"time\":\"{time}\",\"lat\":{latitude},\"lon\":-93{members}}"
}

fn report(day: Int, meters: Int, members: Str = "") -> Text {
  line_for("report", day, meters, members)
}

fn repair(day: Int, meters: Int) -> Text { line_for("repair", day, meters, "") }

// A repair that names its case has the number already.
fn with_stamp(line: Str, number: Int, status: Str) -> Text {
  member = ",\"case\":{number}"
  added = if line.contains(member) { "" } else { member }
  "{line[..line.size - 1]}{added},\"case_status\":\"{status}\"}\n"
}

// Runs the tool on the lines, and expects each to come out with the number and status beside it.
fn expect_stamps(arguments: Str, rows: List<(Text, Int, Text)>) {
  input = rows.map(row => row.0).join("\n")
  stdout = rows.map(((line, number, status)) => with_stamp(line, number, status)).join("")
  with_tool(() => {
    expect run_command(arguments, input: input) == CommandResult { stdout }
  })
}

test "reports of one hole share a number" with scenarios {
  expect_stamps("", [
    (report(1, 0, `,"street":"Main St","direction":"N","id":"A-1"`), 1, "new"),
    (report(1, 12, `,"street":"main street"`), 1, "repeat"),
    (report(1, 3, `,"street":"Main St","direction":"S"`), 2, "new"),
    (report(2, 3, `,"street":"Oak Ave"`), 3, "new"),
    (report(2, -45, `,"street":"Main","uncertainty":80`), 1, "repeat"),
    (report(3, -55, `,"street":"Main","uncertainty":80`), 4, "new"),
  ])
}

fn report_on(street: Str, meters: Int) -> Text { report(1, meters, ",\"street\":\"{street}\"") }

test "one street that's written in several ways gives a hole one case" with scenarios {
  spellings_by_hole: List<List<Text>> = [
    ["N Main St", "Main St", "Main St N", "Main"],
    ["5th St", "N.W. Fifth St"],
    ["N St Charles", "N St Charles Ave", "St Charles"],
    ["Old Court Rd", "Old Court"],
    ["Eleventh St", "W 11th"],
    ["Oak Trail", "Oak Trl", "Oak"],
    ["Unknown", `Main St\u200b`, "Main St", "n/a"],
  ]
  var rows = List<(Text, Int, Text)>()
  for hole, spellings in spellings_by_hole {
    for index, street in spellings {
      rows.push(
        (report_on(street, 1000 * hole), hole + 1, if index == 0 { "new" } else { "repeat" })
      )
    }
  }

  expect_stamps("", rows)
}

test "a shorter name doesn't bring two streets together" with scenarios {
  expect_stamps("", [
    (report_on("Main St", 0), 1, "new"),
    (report_on("N Main St", 0), 1, "repeat"),
    (report_on("S Main St", 0), 2, "new"),
    (report_on("Main St S", 0), 2, "repeat"),
    (report_on("Main", 0), 1, "repeat"),
    (report_on("Old Court", 1000), 3, "new"),
    (report_on("Old Court Rd", 1000), 3, "repeat"),
    (report_on("Old Court Dr", 1000), 4, "new"),
    (report_on("North Ave", 2000), 5, "new"),
    (report_on("Avenue N", 2000), 6, "new"),
    (report_on("E St", 3000), 7, "new"),
    (report_on("N St", 3000), 8, "new"),
    (report_on("N Main St", 4000), 9, "new"),
    (report_on("Main Ave", 4000), 10, "new"),
  ])
}

test "a report soon after a repair is a possible failed patch" with scenarios {
  expect_stamps("--patch-days 7", [
    (report(1, 0), 1, "new"),
    (report(1, 300), 2, "new"),
    (repair(2, 4), 1, "closed"),
    (repair(2, 300), 2, "closed"),
    (report(9, 0), 1, "possible_failed_patch"),
    (report(10, 0), 1, "repeat"),
    (report(10, 300), 3, "new"),
  ])
}

test "a precise report doesn't pull a case away from its earlier ones" with scenarios {
  expect_stamps("", [
    (report(1, 0, `,"uncertainty":10`), 1, "new"),
    (report(1, 23, `,"uncertainty":9`), 1, "repeat"),
    (report(1, 44, `,"uncertainty":8`), 1, "repeat"),
    (report(1, 0, `,"uncertainty":10`), 1, "repeat"),
    (report(1, 21, `,"uncertainty":8`), 1, "repeat"),
    (report(1, -6, `,"uncertainty":10`), 2, "new"),
  ])
}

test "an exact repair doesn't hide a failed patch" with scenarios {
  expect_stamps("", [
    (report(1, 0, `,"direction":"N"`), 1, "new"),
    (line_for("repair", 2, 14, `,"uncertainty":0`), 1, "closed"),
    (report(3, -3), 1, "possible_failed_patch"),
    (report(3, 0, `,"direction":"S"`), 2, "new"),
  ])
}

test "each distance has an option" with scenarios {
  arguments =
    each("--max-radius 19.5", "--default-uncertainty 7", "--tolerance 0 --default-uncertainty 9")
  expect_stamps(arguments, [
    (report(1, 0), 1, "new"),
    (report(1, 17), 1, "repeat"),
    (report(1, -20), 2, "new"),
  ])
}

test "the default distances are those in README.md" with scenarios {
  // For reports with these members, the meters at which they stop sharing a case.
  (members, limit) = each(("", 25), (`,"uncertainty":0`, 5), (`,"uncertainty":999`, 50))
  expect_stamps("", [
    (report(1, 0, members), 1, "new"),
    (line_for("report", 1, limit, members, centimeters: -5), 1, "repeat"),
    (line_for("report", 1, -limit, members, centimeters: -5), 2, "new"),
  ])
}

test "a repair is recent for 30 days by default" with scenarios {
  too_late = report(31, 300).replace("08:00:00Z", "08:00:01Z")
  expect_stamps("", [
    (repair(1, 0), 1, "closed"),
    (repair(1, 300), 2, "closed"),
    (report(31, 0), 1, "possible_failed_patch"),
    (too_late, 3, "new"),
  ])
}

test "a repair by number is closed, until its case is forgotten" with scenarios {
  by_number = [2, 3, 11].map(day => line_for("repair", day, 60, `,"case":1`))
  answers = ["closed", "closed", "forgotten"]
  var stdout = with_stamp(report(1, 0), 1, "new")
  for index, line in by_number {
    stdout.add(line.replace("}", ",\"case_status\":\"{answers[index]}\"}\n"))
  }

  with_tool(() => {
    expect run_command("--patch-days 7", input: report(1, 0) + "\n" + by_number.join("\n"))
      == CommandResult { stdout }
  })
}

test "a repair by number doesn't close a case that's too far away" with scenarios {
  expect_stamps("", [
    (report(1, 0), 1, "new"),
    (line_for("repair", 2, 900, `,"case":1`), 1, "too_far"),
    (line_for("repair", 2, 71, `,"case":1`), 1, "too_far"),
    (report(3, 0), 1, "repeat"),
    (line_for("repair", 4, 69, `,"case":1`), 1, "closed"),
    (report(5, 0), 1, "possible_failed_patch"),
    (report(5, 2000, `,"uncertainty":200`), 2, "new"),
    (line_for("repair", 6, 2240, `,"case":2,"uncertainty":3`), 2, "closed"),
  ])
}

test "a repair that's too far away doesn't restart the recent period" with scenarios {
  expect_stamps("--patch-days 2", [
    (report(1, 0), 1, "new"),
    (`{"type":"repair","time":"2027-01-02T08:00:00Z","case":1,"lat":null,"lon":null}`, 1, "closed"),
    (line_for("repair", 4, 900, `,"case":1`), 1, "too_far"),
    (line_for("repair", 5, 900, `,"case":1`), 1, "forgotten"),
    (report(5, 0), 2, "new"),
  ])
}

fn repair_of(day: Int, number: Str) -> Text {
  "\{\"type\":\"repair\",\"time\":\"2027-01-{day.zero_pad(2)}T08:00:00Z\",\"case\":{number}}"
}

test "a repair of a number that was never given changes nothing, and the run goes on"
    with scenarios {
  expect_stamps("", [
    (report(4, 0), 1, "new"),
    (repair_of(5, "2"), 2, "no_such_case"),
    (line_for("repair", 5, 0, `,"case":0`), 0, "no_such_case"),
    (repair_of(5, "-1"), -1, "no_such_case"),
    (report(6, 1111), 2, "new"),
    (report(7, 1111), 2, "repeat"),
    (report(7, 0), 1, "repeat"),
    (repair_of(8, "2"), 2, "closed"),
  ])
}

test "a repair of a number that was never given still sets the time" with scenarios {
  with_tool(() => {
    expect run_command("", input: repair_of(5, "1") + "\n" + report(4, 0)) == CommandResult {
      exit_code: 1,
      stdout: with_stamp(repair_of(5, "1"), 1, "no_such_case"),
      stderr: "potholes: line 2: its time is before the previous line's\n",
    }
  })
}

test "`divided` is only read in a line that has a direction" with scenarios {
  log = [
    report(4, 0, `,"direction":"","divided":""`),
    report(4, 0, `,"divided":"no"`),
    line_for("repair", 5, 0, `,"direction":null,"divided":0`),
    report(6, 0, `,"direction":"N","divided":""`),
  ]
  with_tool(() => {
    expect run_command("", input: log.join("\n")) == CommandResult {
      exit_code: 1,
      stdout: with_stamp(log[0], 1, "new")
        + with_stamp(log[1], 1, "repeat")
        + with_stamp(log[2], 1, "closed"),
      stderr: "potholes: line 4: \"divided\": must be true or false\n",
    }
  })
}

test "it reads a file or standard input, and skips blank lines" with scenarios {
  stamped = CommandResult { stdout: with_stamp(report(1, 0), 1, "new") }
  with_tool(() => {
    expect run_command("in") == stamped
    expect run_command("-", input: "\u{feff}{report(1, 0)}\r\n \r\n\n") == stamped
    expect run_command("") == CommandResult {}
  })
}

test "exports that each begin with a byte-order mark can be joined" with scenarios {
  mark = "\u{feff}"
  empty_export = each("", mark, "{mark}\r\n")
  line = report(1, 0, ",\"note\":\"this {mark} stays\"")
  export = "{empty_export}{mark}{line}\n"
  with_tool(() => {
    expect run_command("", input: export + export + empty_export)
      == CommandResult { stdout: with_stamp(line, 1, "new") + with_stamp(line, 1, "repeat") }
  })
}

test "a bad line ends the run, after the lines before it are written" with scenarios {
  (bad, problem) = each(
    (concat([report(1, 0)]), "its time is before the previous line's"),
    (concat([report(2, 0, `,"case":9`)]), `"case": is already there, and can't change`),
    (concat([repair_of(1, "2")]), "its time is before the previous line's"),
    (concat([repair_of(2, `"2"`)]), `"case": must be a whole number`),
    (concat([repair_of(2, `"9007199254740993"`)]), `"case": must be a whole number`),
    (concat([repair_of(2, "9223372036854775808")]), `"case": must be a whole number`),
    (concat([repair_of(2, `2,"lat":45`)]), `"lon": is needed`),
    (
      concat([`{"type":"repair","time":"2027-01-02T08:00:00Z","case":1,"lat":45}`]),
      `"lon": is needed`,
    ),
    (concat(["\{}"]), `"time": is needed`),
    (List.filled(1, u8(0xff)), "it isn't UTF-8"),
  )
  input = concat([report(2, 0), "\n\n", bad, "\n", report(3, 0)])
  stderr = "potholes: line 3: {problem}\n"
  with_tool(() => {
    expect run_command("", input: input)
      == CommandResult { exit_code: 1, stdout: with_stamp(report(2, 0), 1, "new"), stderr }
    expect run_command("--work-list", input: input) == CommandResult { exit_code: 1, stderr }
  })
}

test "a missing file or a bad option exits with 2" with scenarios {
  with_tool(() => {
    expect run_command("x")
      == CommandResult { exit_code: 2, stderr: "potholes: \"x\": no such file or folder\n" }
    expect run_command("--work-list x") == run_command("x")
    for radius in ["-1", "NaN", "inf", "1e8", "far"] {
      expect run_command("--max-radius {radius} in").exit_code == 2
    }
  })
}

test "a report is stamped before the next one arrives" with scenarios {
  with_tool(() => {
    process = start_command("")
    process.type_text(report(1, 0) + "\n")
    expect becomes_true(1s, () => process.stdout() == with_stamp(report(1, 0), 1, "new"))
    process.close_input()
    expect process.wait_for_exit(1s) == 0
  })
}

test "a reader that goes away ends the tool with 141" with scenarios {
  with_tool(() => {
    process = start_command("in")
    process.close_output()
    expect process.wait_for_exit(1m) == 141
  })
}

// Changes one byte of a valid line, or cuts the line there.
test "a damaged line is refused, or comes out as valid JSON" (position: u16, new_byte: u8?) {
  members = `,"uncertainty":7.5,"street":"Elm St","direction":"NB","divided":false`
  var line = copy report(1, 0, members).bytes
  index = Int(position) % line.size
  if new_byte is some(byte) { line[index] = byte } else { line.truncate(index) }
  var book = Casebook(Reach { max_radius: 5000, tolerance: 500 }, 24h)
  output = stamp_line(edit book, line, 1000) catch _ { return }
  expect json.parse(output).at("case").int() == 1
}
