// Runs logs through the real main with --work-list.
import server/scenarios { CommandResult, run_command, start_command }
import ./main

fn report(date: Str, members: Str, time: Str = "08:00:00Z") -> Text {
  "\{\"type\":\"report\",\"time\":\"2027-{date}T{time}\",{members}}\n"
}

fn repair(date: Str, members: Str) -> Text { report(date, members).replace("report", "repair") }

// Tries the log as a file, and as standard input.
fn expect_list(options: Str, log: [Text], rows: [Text]) {
  expected = CommandResult { stdout: rows.map(row => "{row}\n").join("") }
  scenarios.run(main.main, autostart: false, files: [("log.jsonl", log.join(""))], () => {
    expect run_command("--work-list {options} log.jsonl") == expected
    expect run_command("--work-list {options}", input: log.join("")) == expected
  })
}

test "a stop copies its fields as they were written, and more reports come first" with scenarios {
  log = [
    report("01-01", `"lat":45.0000,"lon":-93.26,"street":"Main St","direction":"N"`),
    report("01-02", `"lat":45.0100,"lon":-93.26,"street":"unknown"`, time: "07:30:00-06:00"),
    report(
      "01-03",
      `"lat":45.0101,"lon":-93.26,"uncertainty":2.4,"street":"oak ave.","direction":"southbound"`,
    ),
    report("01-04", `"lat":45.02,"lon":-93.26`),
    report("01-05", `"lat":45.03,"lon":-93.26`),
    repair("01-06", `"case":4`),
  ]
  expect_list("", log, [
    `{"cases":[2],"lat":45.0101,"lon":-93.26,"uncertainty":3,"street":"oak ave.","direction":"S",`
      + `"reports":2,"since":"2027-01-02T07:30:00-06:00","status":"open"}`,
    `{"cases":[1],"lat":45.0000,"lon":-93.26,"uncertainty":10,"street":"Main St","direction":"N",`
      + `"reports":1,"since":"2027-01-01T08:00:00Z","status":"open"}`,
    `{"cases":[3],"lat":45.02,"lon":-93.26,"uncertainty":10,"street":null,"direction":null,`
      + `"reports":1,"since":"2027-01-04T08:00:00Z","status":"open"}`,
  ])
}

test "a spare case shares a stop, but not across the road or with another street" with scenarios {
  log = [
    report("01-01", `"lat":45.0007,"lon":-93.26,"uncertainty":80,"street":"Main"`),
    report("01-02", `"lat":45,"lon":-93.26,"uncertainty":5,"street":"N Main St","direction":"N"`),
    report("01-03", `"lat":45,"lon":-93.26,"uncertainty":5,"street":"Main St","direction":"S"`),
    report("01-04", `"lat":45,"lon":-93.26,"uncertainty":5,"street":"Oak Ave"`),
  ]
  expect_list("", log, [
    `{"cases":[1,2],"lat":45,"lon":-93.26,"uncertainty":5,"street":"N Main St","direction":"N",`
      + `"reports":2,"since":"2027-01-01T08:00:00Z","status":"open"}`,
    `{"cases":[3],"lat":45,"lon":-93.26,"uncertainty":5,"street":"Main St","direction":"S",`
      + `"reports":1,"since":"2027-01-03T08:00:00Z","status":"open"}`,
    `{"cases":[4],"lat":45,"lon":-93.26,"uncertainty":5,"street":"Oak Ave","direction":null,`
      + `"reports":1,"since":"2027-01-04T08:00:00Z","status":"open"}`,
  ])
}

fn chain_of_holes() -> List<Text> {
  [
    report("01-01", `"lat":45,"lon":-93.26,"uncertainty":0`),
    report("01-02", `"lat":45.0002,"lon":-93.26,"uncertainty":0`),
    report("01-03", `"lat":45.0004,"lon":-93.26,"uncertainty":0`),
    report("01-04", `"lat":45.00031,"lon":-93.26,"uncertainty":4.5`),
  ]
}

test "precise holes within the maximum radius each have a stop" with scenarios {
  expect_list("--max-radius 35", chain_of_holes(), [
    `{"cases":[1],"lat":45,"lon":-93.26,"uncertainty":0,"street":null,"direction":null,`
      + `"reports":1,"since":"2027-01-01T08:00:00Z","status":"open"}`,
    `{"cases":[2],"lat":45.0002,"lon":-93.26,"uncertainty":0,"street":null,"direction":null,`
      + `"reports":1,"since":"2027-01-02T08:00:00Z","status":"open"}`,
    `{"cases":[3],"lat":45.0004,"lon":-93.26,"uncertainty":0,"street":null,"direction":null,`
      + `"reports":1,"since":"2027-01-03T08:00:00Z","status":"open"}`,
    `{"cases":[4],"lat":45.00031,"lon":-93.26,"uncertainty":5,"street":null,"direction":null,`
      + `"reports":1,"since":"2027-01-04T08:00:00Z","status":"open"}`,
  ])
}

test "a chain of cases isn't one stop, and a case takes the nearest" with scenarios {
  expect_list("--max-radius 5 --tolerance 35", chain_of_holes(), [
    `{"cases":[1,2],"lat":45,"lon":-93.26,"uncertainty":0,"street":null,"direction":null,`
      + `"reports":2,"since":"2027-01-01T08:00:00Z","status":"open"}`,
    `{"cases":[3,4],"lat":45.0004,"lon":-93.26,"uncertainty":0,"street":null,"direction":null,`
      + `"reports":2,"since":"2027-01-03T08:00:00Z","status":"open"}`,
  ])
}

test "a failed patch comes first, however long ago it was" with scenarios {
  log = [
    report("01-01", `"lat":45,"lon":-93.26`),
    report("01-02", `"lat":45,"lon":-93.26`),
    repair("01-03", `"lat":45.0001,"lon":-93.26,"uncertainty":1,"street":"Elm St"`),
    report("01-04", `"lat":45,"lon":-93.26`),
    report("03-01", `"lat":45.01,"lon":-93.26`),
    report("03-02", `"lat":45.01,"lon":-93.26`),
  ]
  expect_list("", log, [
    `{"cases":[1],"lat":45.0001,"lon":-93.26,"uncertainty":1,"street":"Elm St","direction":null,`
      + `"reports":1,"since":"2027-01-04T08:00:00Z","status":"possible_failed_patch"}`,
    `{"cases":[2],"lat":45.01,"lon":-93.26,"uncertainty":10,"street":null,"direction":null,`
      + `"reports":2,"since":"2027-03-01T08:00:00Z","status":"open"}`,
  ])
}

test "a case that a repair passed by may be repaired, even once that's forgotten" with scenarios {
  log = [
    report("01-01", `"lat":45.0007,"lon":-93.26,"uncertainty":80`),
    report("01-02", `"lat":45,"lon":-93.26,"uncertainty":5`),
    repair("01-03", `"case":2`),
    report("03-01", `"lat":45.01,"lon":-93.26`),
  ]
  expect_list("", log, [
    `{"cases":[3],"lat":45.01,"lon":-93.26,"uncertainty":10,"street":null,"direction":null,`
      + `"reports":1,"since":"2027-03-01T08:00:00Z","status":"open"}`,
    `{"cases":[1],"lat":45.0007,"lon":-93.26,"uncertainty":80,"street":null,"direction":null,`
      + `"reports":1,"since":"2027-01-01T08:00:00Z","status":"maybe_repaired"}`,
  ])
}

// A northbound repair passes by case 1, but not case 3, which is southbound at this latitude.
fn repair_across_from(latitude: Str) -> List<Text> {
  [
    report("01-01", `"lat":45.0007,"lon":-93.26,"uncertainty":80`),
    report("01-02", `"lat":45,"lon":-93.26,"uncertainty":5`),
    report("01-02", "\"lat\":{latitude}," + `"lon":-93.26,"uncertainty":5,"direction":"S"`),
    repair("01-03", `"lat":45,"lon":-93.26,"uncertainty":3,"direction":"N"`),
    report("03-01", `"lat":45.01,"lon":-93.26`),
  ]
}

test "a repair doesn't pass by a stop across the road" with scenarios {
  expect_list("", repair_across_from("44.9997"), [
    `{"cases":[3],"lat":44.9997,"lon":-93.26,"uncertainty":5,"street":null,"direction":"S",`
      + `"reports":1,"since":"2027-01-02T08:00:00Z","status":"open"}`,
    `{"cases":[4],"lat":45.01,"lon":-93.26,"uncertainty":10,"street":null,"direction":null,`
      + `"reports":1,"since":"2027-03-01T08:00:00Z","status":"open"}`,
    `{"cases":[1],"lat":45.0007,"lon":-93.26,"uncertainty":80,"street":null,"direction":null,`
      + `"reports":1,"since":"2027-01-01T08:00:00Z","status":"maybe_repaired"}`,
  ])
}

test "a stop is open unless every one of its cases was passed by" with scenarios {
  expect_list("", repair_across_from("45.0013"), [
    `{"cases":[1,3],"lat":45.0013,"lon":-93.26,"uncertainty":5,"street":null,"direction":"S",`
      + `"reports":2,"since":"2027-01-01T08:00:00Z","status":"open"}`,
    `{"cases":[4],"lat":45.01,"lon":-93.26,"uncertainty":10,"street":null,"direction":null,`
      + `"reports":1,"since":"2027-03-01T08:00:00Z","status":"open"}`,
  ])
}

test "a case is only passed by until its next report, and only by a closed repair" with scenarios {
  log = [
    report("01-01", `"lat":45.0007,"lon":-93.26,"uncertainty":80`),
    report("01-02", `"lat":45,"lon":-93.26,"uncertainty":5`),
    repair("01-03", `"case":2`),
    report("01-04", `"lat":45.0007,"lon":-93.26,"uncertainty":80`),
    repair("01-05", `"lat":45.01,"lon":-93.26,"case":2`),
    repair("03-01", `"case":2`),
  ]
  expect_list("", log, [
    `{"cases":[1],"lat":45.0007,"lon":-93.26,"uncertainty":80,"street":null,"direction":null,`
      + `"reports":2,"since":"2027-01-01T08:00:00Z","status":"open"}`,
  ])
}

test "escapes are kept, the default uncertainty is rounded up, and blank lines are skipped"
    with scenarios {
  line =
    report("01-01", `"lat":4.5e1,"lon":-0.0,"street":" Caf\u00e9 \"A\""`, time: `08:00:00\u005a`)
  expect_list(
    "--default-uncertainty 5.01",
    ["\u{feff} \r\n", "\u{feff}", line],
    [
      `{"cases":[1],"lat":4.5e1,"lon":-0.0,"uncertainty":6,"street":" Caf\u00e9 \"A\"",`
        + `"direction":null,"reports":1,"since":"2027-01-01T08:00:00\u005a","status":"open"}`,
    ],
  )
}

test "with no open case, nothing is written" with scenarios {
  log: List<Text> = [report("01-01", `"lat":45,"lon":-93.26`), repair("01-02", `"case":1`)]
  expect_list("", log[..each(0, 2)], [])
}

test "no list is written after a bad line" with scenarios {
  input = report("01-02", `"lat":45,"lon":-93.26`) + report("01-01", `"lat":45.01,"lon":-93.26`)
  scenarios.run(main.main, autostart: false, () => {
    expect run_command("--work-list", input: input) == CommandResult {
      exit_code: 1,
      stderr: "potholes: line 2: its time is before the previous line's\n",
    }
  })
}

test "a list that can't be written exits with 3" with scenarios {
  log = report("01-01", `"lat":45,"lon":-93.26`)
  scenarios.run(main.main, autostart: false, files: [("log.jsonl", log)], () => {
    process = start_command("--work-list log.jsonl")
    process.close_output()
    expect process.wait_for_exit(1m) == 3
  })
}

// A ten-thousandth of a degree of latitude is about 11 meters.
fn report_at(latitude: Str, members: Str = "") -> Text {
  report("01-04", "\"lat\":{latitude},\"lon\":-93{members}")
}

// A stop with no street or direction, whose cases each have one report from `report_at`.
fn stop_at(latitude: Str, uncertainty: Int, cases: [Int], status: Str = "open") -> Text {
  "\{\"cases\":[{cases.map(number => "{number}").join(",")}],\"lat\":{latitude},\"lon\":-93,"
    + "\"uncertainty\":{uncertainty},\"street\":null,\"direction\":null,\"reports\":{cases.size},"
    + "\"since\":\"2027-01-04T08:00:00Z\",\"status\":\"{status}\"}"
}

test "two precise holes 56 meters apart are two stops" with scenarios {
  log = [report_at("45", `,"uncertainty":3`), report_at("45.0005", `,"uncertainty":3`)]
  expect_list("", log, [stop_at("45", 3, [1]), stop_at("45.0005", 3, [2])])
}

test "cases share a stop within their uncertainties plus the tolerance" with scenarios {
  log = [
    report_at("45"),
    report_at("45.00021"),
    report_at("45.00042"),
    report_at("45.02"),
    report_at("45.02022"),
    report_at("45.01", `,"uncertainty":0`),
    report_at("45.0105", `,"uncertainty":0`),
    report_at("45.01029", `,"uncertainty":30`),
  ]
  expect_list("--max-radius 20 --tolerance 4", log, [
    stop_at("45", 10, [1, 2]),
    stop_at("45.0105", 0, [7, 8]),
    stop_at("45.00042", 10, [3]),
    stop_at("45.02", 10, [4]),
    stop_at("45.02022", 10, [5]),
    stop_at("45.01", 0, [6]),
  ])
}

test "repairing a very vague case doesn't pass by a hole kilometers away" with scenarios {
  log = [
    report_at("45", `,"uncertainty":5`),
    report_at("45.02", `,"uncertainty":5000`),
    report_at("45.02135", `,"uncertainty":5`),
    report_at("45.01856", `,"uncertainty":5`),
    repair("01-05", `"lat":45.02,"lon":-93,"uncertainty":3,"case":2`),
  ]
  expect_list("", log, [
    stop_at("45", 5, [1]),
    stop_at("45.01856", 5, [4]),
    stop_at("45.02135", 5, [3], status: "maybe_repaired"),
  ])
}

test "neither a very vague repair nor a very vague open case reaches a kilometer" with scenarios {
  log = [
    report_at("45"),
    report_at("45.02", `,"uncertainty":5000`),
    report_at("45.03"),
    repair("01-05", `"lat":45.01,"lon":-93,"uncertainty":5000`),
    repair("01-06", `"case":3`),
  ]
  expect_list("", log, [stop_at("45", 10, [1]), stop_at("45.02", 5000, [2])])
}

test "a stop doesn't take the street of a very vague report kilometers away" with scenarios {
  on_elm = `"street":"Elm St","direction":"S"`
  log = [
    report_at("45", `,"uncertainty":3`),
    report_at("45.02", ",\"uncertainty\":3000,{on_elm}"),
    report_at("45.00095", `,"uncertainty":3000`),
    report_at("44.999", `,"uncertainty":3000`),
  ]
  expect_list("", log, [
    stop_at("45", 3, [1, 3]),
    stop_at("45.02", 3000, [2]).replace(`"street":null,"direction":null`, on_elm),
    stop_at("44.999", 3000, [4]),
  ])
}

test "a repair of a number that was never given closes and passes by nothing" with scenarios {
  log = [
    report_at("45"),
    repair("01-05", `"lat":45,"lon":-93,"case":2`),
    report("01-06", `"lat":45.01,"lon":-93`),
  ]
  expect_list("", log, [
    stop_at("45", 10, [1]),
    stop_at("45.01", 10, [2]).replace("01-04", "01-06"),
  ])
}
