// Runs reports that quote a case number through the real main.
import server/scenarios { CommandResult, run_command }
import ./main

// A ten-thousandth of a degree of latitude is about 11 meters.
fn report(date: Str, latitude: Str, members: Str = "") -> Text {
  "\{\"type\":\"report\",\"time\":\"2027-{date}T08:00:00Z\","
    + "\"lat\":{latitude},\"lon\":-93.26{members}}"
}

fn repair(date: Str, members: Str) -> Text {
  "\{\"type\":\"repair\",\"time\":\"2027-{date}T08:00:00Z\",{members}}"
}

// A repair that names its case has the number already.
fn with_stamp(line: Str, number: Int, status: Str) -> Text {
  added = if line.contains("\"case\":{number}") { "" } else { ",\"case\":{number}" }
  "{line.trim_suffix("}")}{added},\"case_status\":\"{status}\"}\n"
}

fn expect_run(arguments: Str, log: [Text], expected: CommandResult) {
  scenarios.run(main.main, autostart: false, () => {
    expect run_command(arguments, input: log.join("\n")) == expected
  })
}

fn expect_stamps(rows: List<(Text, Int, Text)>) {
  stdout = rows.map(((line, number, status)) => with_stamp(line, number, status)).join("")
  expect_run("", rows.map(row => row.0), CommandResult { stdout })
}

test "a report that quotes a case becomes one of its lines" with scenarios {
  first = `,"uncertainty":5,"street":"Main St","direction":"N"`
  second = `,"uncertainty":5,"street":"Main Street","direction":"NB","quoted_case":1`
  expect_stamps([
    (report("01-04", "45.0001", first), 1, "new"),
    (report("01-05", "45.0004", second), 1, "repeat"),
    (report("01-06", "45.0004", `,"uncertainty":5`), 1, "repeat"),
  ])
}

test "the quoted case wins over a nearer one" with scenarios {
  expect_stamps([
    (report("01-04", "45.0001", `,"uncertainty":5`), 1, "new"),
    (report("01-04", "45.0004", `,"uncertainty":5`), 2, "new"),
    (report("01-05", "45.0003", `,"quoted_case":1`), 1, "repeat"),
    (report("01-06", "45.0003"), 2, "repeat"),
  ])
}

test "a quote of a recently closed case is a possible failed patch, and opens it" with scenarios {
  quote = `,"uncertainty":5,"quoted_case":1`
  expect_stamps([
    (report("01-04", "45.0001", `,"uncertainty":5`), 1, "new"),
    (repair("01-05", `"case":1`), 1, "closed"),
    (report("02-04", "45.0004", quote), 1, "possible_failed_patch"),
    (report("03-20", "44.9998", quote), 1, "repeat"),
  ])
}

test "a number that's forgotten or was never given counts as none" with scenarios {
  expect_stamps([
    (report("01-04", "45.0001", `,"uncertainty":5`), 1, "new"),
    (repair("01-05", `"case":1`), 1, "closed"),
    (report("02-05", "45.0001", `,"uncertainty":5,"quoted_case":1`), 2, "new"),
    (report("02-06", "45.0001", `,"uncertainty":5,"quoted_case":3`), 2, "repeat"),
    (report("02-06", "45.0001", `,"uncertainty":5,"quoted_case":0`), 2, "repeat"),
    (report("02-07", "45.0004", `,"uncertainty":5,"quoted_case":null`), 3, "new"),
    (report("02-08", "45.01", `,"uncertainty":5,"quoted_case":99`), 4, "new"),
  ])
}

test "a quote from across the road, another street or too far away counts as none" with scenarios {
  expect_stamps([
    (report("01-04", "45", `,"street":"Main St","direction":"N"`), 1, "new"),
    (report("01-05", "45", `,"street":"Main St","direction":"S","quoted_case":1`), 2, "new"),
    (report("01-05", "45", `,"street":"Oak Ave","quoted_case":1`), 3, "new"),
    (report("01-05", "45.000451", `,"uncertainty":900,"quoted_case":1`), 4, "new"),
    (report("01-05", "45.000449", `, "quoted_case" : 1.0 `), 1, "repeat"),
    (report("01-05", "45", `,"direction":"N","quoted_case":2`), 1, "repeat"),
  ])
}

test "a quote that isn't a whole number is a bad line" with scenarios {
  log = [
    report("01-04", "45.0001", `,"uncertainty":5`),
    report("01-05", "45.0001", `,"uncertainty":5,"quoted_case":"1"`),
    report("01-06", "45.0001", `,"uncertainty":5`),
  ]
  stderr = "potholes: line 2: \"quoted_case\": must be a whole number\n"
  (arguments, stdout) = each(("", with_stamp(log[0], 1, "new")), ("--work-list", ""))
  expect_run(arguments, log, CommandResult { exit_code: 1, stdout, stderr })
}

test "a quote means nothing in a repair" with scenarios {
  expect_stamps([
    (report("01-04", "45.0001", `,"uncertainty":5`), 1, "new"),
    (report("01-04", "45.0004", `,"uncertainty":5`), 2, "new"),
    (repair("01-05", `"lat":45.0004,"lon":-93.26,"uncertainty":5,"quoted_case":1`), 2, "closed"),
    (repair("01-06", `"case":1,"quoted_case":"none"`), 1, "closed"),
  ])
}

test "a report that quotes a case counts toward its stop" with scenarios {
  details = `,"uncertainty":3,"street":"Main St","direction":"N","quoted_case":1`
  log = [report("01-04", "45.0001"), report("01-05", "45.0004", details)]
  stdout = `{"cases":[1],"lat":45.0004,"lon":-93.26,"uncertainty":3,"street":"Main St",`
    + `"direction":"N","reports":2,"since":"2027-01-04T08:00:00Z","status":"open"}`
    + "\n"
  expect_run("--work-list", log, CommandResult { stdout })
}
