// Writes logs, runs the real main on them on a simulated machine, and spells out what it should
// print. Every test of the whole command uses these.
import server/scenarios { CommandResult, run_command }
import ./main

const usual_longitude = "-93"

// A date in 2027, such as "01-04", is at 08:00 UTC, unless it has a time: "01-04T07:30:00-06:00".
fn time_on(date: Str) -> Text {
  if date.contains("T") { "2027-{date}" } else { "2027-{date}T08:00:00Z" }
}

// The latitude of a point this far north of "45". A ten-thousandth of a degree is about 11 meters.
pub fn north(meters: Int, centimeters: Int = 0) -> Text {
  "{45.0 + F64(100 * meters + centimeters) / 11_113_200.0}"
}

fn line(kind: Str, date: Str, place: Str, members: Str) -> Text {
  rest = if members == "" { "" } else { ",{members}" }
  "\{\"type\":\"{kind}\",\"time\":\"{time_on(date)}\",{place}{rest}}"
}

// In these three, `members` is the rest of the JSON object, as in `"uncertainty":5,"id":"A-1"`.
pub fn report(date: Str, lat: Str, members: Str = "", lon: Str = usual_longitude) -> Text {
  line("report", date, "\"lat\":{lat},\"lon\":{lon}", members)
}

pub fn repair(date: Str, lat: Str, members: Str = "") -> Text {
  line("repair", date, "\"lat\":{lat},\"lon\":{usual_longitude}", members)
}

// A repair by number alone. The number is JSON, so that a test can give a bad one.
pub fn repair_of(date: Str, number: Str, members: Str = "") -> Text {
  line("repair", date, "\"case\":{number}", members)
}

// A repair that names its case has the number already.
pub fn with_stamp(line: Str, number: Int, status: Str) -> Text {
  member = ",\"case\":{number}"
  added = if line.contains(member) { "" } else { member }
  "{line.trim_suffix("}")}{added},\"case_status\":\"{status}\"}\n"
}

fn quoted_or_null(text: Str?) -> Text { text.map(given => "\"{given}\"") else "null" }

// A line of the work list. `since` is a date, as a report's is given.
pub fn stop(
  cases: [Int],
  lat: Str,
  since: Str,
  uncertainty: Int = 10,
  street: Str? = none,
  direction: Str? = none,
  reports: Int = 1,
  status: Str = "open",
  lon: Str = usual_longitude,
) -> Text {
  "\{\"cases\":[{cases.map(number => "{number}").join(",")}],"
    + "\"lat\":{lat},\"lon\":{lon},\"uncertainty\":{uncertainty},"
    + "\"street\":{quoted_or_null(street)},\"direction\":{quoted_or_null(direction)},"
    + "\"reports\":{reports},\"since\":\"{time_on(since)}\",\"status\":\"{status}\"}\n"
}

// Plays the scene on a machine that has the tool, and this log in the file log.jsonl.
pub fn with_tool(log: [Text], scene: fn()) {
  scenarios.run(main.main, autostart: false, files: [("log.jsonl", log.join("\n") + "\n")], scene)
}

// Tries the log as a file, and as standard input with no newline at its end.
pub fn expect_run(options: Str, log: [Text], expected: CommandResult) {
  with_tool(log, () => {
    expect run_command("{options} log.jsonl") == expected
    expect run_command(options, input: log.join("\n")) == expected
  })
}

// Expects each line to come out with the number and status beside it.
pub fn expect_stamps(options: Str, rows: List<(Text, Int, Text)>) {
  stdout = rows.map(((line, number, status)) => with_stamp(line, number, status)).join("")
  expect_run(options, rows.map(row => row.0), CommandResult { stdout })
}

pub fn expect_list(options: Str, log: [Text], stops: [Text]) {
  expect_run("--work-list {options}", log, CommandResult { stdout: stops.join("") })
}
