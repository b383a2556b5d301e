// Runs logs through the real main with --work-list.
import server/scenarios { CommandResult, start_command }
import ./command { expect_list, expect_run, repair, repair_of, report, stop, with_tool }

test "a stop copies its fields as they were written, and more reports come first" with scenarios {
  log = [
    report("01-01", "45.0000", `"street":"Main St","direction":"N"`),
    report("01-02T07:30:00-06:00", "45.0100", `"street":"unknown"`),
    report("01-03", "45.0101", `"uncertainty":2.4,"street":"oak ave.","direction":"southbound"`),
    report("01-04", "45.02"),
    report("01-05", "45.03"),
    repair_of("01-06", "4"),
  ]
  expect_list("", log, [
    stop(
      [2],
      "45.0101",
      since: "01-02T07:30:00-06:00",
      uncertainty: 3,
      street: "oak ave.",
      direction: "S",
      reports: 2,
    ),
    stop([1], "45.0000", since: "01-01", street: "Main St", direction: "N"),
    stop([3], "45.02", since: "01-04"),
  ])
}

test "a spare case shares a stop, but not across the road or with another street" with scenarios {
  log = [
    report("01-01", "45.0007", `"uncertainty":80,"street":"Main"`),
    report("01-02", "45", `"uncertainty":5,"street":"N Main St","direction":"N"`),
    report("01-03", "45", `"uncertainty":5,"street":"Main St","direction":"S"`),
    report("01-04", "45", `"uncertainty":5,"street":"Oak Ave"`),
  ]
  expect_list("", log, [
    stop(
      [1, 2],
      "45",
      since: "01-01",
      uncertainty: 5,
      street: "N Main St",
      direction: "N",
      reports: 2,
    ),
    stop([3], "45", since: "01-03", uncertainty: 5, street: "Main St", direction: "S"),
    stop([4], "45", since: "01-04", uncertainty: 5, street: "Oak Ave"),
  ])
}

fn chain_of_holes() -> List<Text> {
  [
    report("01-01", "45", `"uncertainty":0`),
    report("01-02", "45.0002", `"uncertainty":0`),
    report("01-03", "45.0004", `"uncertainty":0`),
    report("01-04", "45.00031", `"uncertainty":4.5`),
  ]
}

test "precise holes within the maximum radius each have a stop" with scenarios {
  expect_list("--max-radius 35", chain_of_holes(), [
    stop([1], "45", since: "01-01", uncertainty: 0),
    stop([2], "45.0002", since: "01-02", uncertainty: 0),
    stop([3], "45.0004", since: "01-03", uncertainty: 0),
    stop([4], "45.00031", since: "01-04", uncertainty: 5),
  ])
}

test "a chain of cases isn't one stop, and a case takes the nearest" with scenarios {
  expect_list("--max-radius 5 --tolerance 35", chain_of_holes(), [
    stop([1, 2], "45", since: "01-01", uncertainty: 0, reports: 2),
    stop([3, 4], "45.0004", since: "01-03", uncertainty: 0, reports: 2),
  ])
}

test "a failed patch comes first, however long ago it was" with scenarios {
  log = [
    report("01-01", "45"),
    report("01-02", "45"),
    repair("01-03", "45.0001", `"uncertainty":1,"street":"Elm St"`),
    report("01-04", "45"),
    report("03-01", "45.01"),
    report("03-02", "45.01"),
  ]
  expect_list("", log, [
    stop(
      [1],
      "45.0001",
      since: "01-04",
      uncertainty: 1,
      street: "Elm St",
      status: "possible_failed_patch",
    ),
    stop([2], "45.01", since: "03-01", reports: 2),
  ])
}

test "a case that a repair passed by may be repaired, even once that's forgotten" with scenarios {
  log = [
    report("01-01", "45.0007", `"uncertainty":80`),
    report("01-02", "45", `"uncertainty":5`),
    repair_of("01-03", "2"),
    report("03-01", "45.01"),
  ]
  expect_list("", log, [
    stop([3], "45.01", since: "03-01"),
    stop([1], "45.0007", since: "01-01", uncertainty: 80, status: "maybe_repaired"),
  ])
}

// A northbound repair passes by case 1, but not case 3, which is southbound at this latitude.
fn repair_across_from(latitude: Str) -> List<Text> {
  [
    report("01-01", "45.0007", `"uncertainty":80`),
    report("01-02", "45", `"uncertainty":5`),
    report("01-02", latitude, `"uncertainty":5,"direction":"S"`),
    repair("01-03", "45", `"uncertainty":3,"direction":"N"`),
    report("03-01", "45.01"),
  ]
}

test "a repair doesn't pass by a stop across the road" with scenarios {
  expect_list("", repair_across_from("44.9997"), [
    stop([3], "44.9997", since: "01-02", uncertainty: 5, direction: "S"),
    stop([4], "45.01", since: "03-01"),
    stop([1], "45.0007", since: "01-01", uncertainty: 80, status: "maybe_repaired"),
  ])
}

test "a stop is open unless every one of its cases was passed by" with scenarios {
  expect_list("", repair_across_from("45.0013"), [
    stop([1, 3], "45.0013", since: "01-01", uncertainty: 5, direction: "S", reports: 2),
    stop([4], "45.01", since: "03-01"),
  ])
}

test "a case is only passed by until its next report, and only by a closed repair" with scenarios {
  log = [
    report("01-01", "45.0007", `"uncertainty":80`),
    report("01-02", "45", `"uncertainty":5`),
    repair_of("01-03", "2"),
    report("01-04", "45.0007", `"uncertainty":80`),
    repair("01-05", "45.01", `"case":2`),
    repair_of("03-01", "2"),
  ]
  expect_list("", log, [stop([1], "45.0007", since: "01-01", uncertainty: 80, reports: 2)])
}

test "escapes are kept, the default uncertainty is rounded up, and blank lines are skipped"
    with scenarios {
  date = `01-01T08:00:00\u005a`
  street = ` Caf\u00e9 \"A\"`
  line = report(date, "4.5e1", "\"street\":\"{street}\"", lon: "-0.0")
  expect_list(
    "--default-uncertainty 5.01",
    ["\u{feff} \r", "\u{feff}{line}"],
    [stop([1], "4.5e1", since: date, uncertainty: 6, street: street, lon: "-0.0")],
  )
}

test "a line only moves its stop if it's more precise, once rounded to centimeters" with scenarios {
  date = `01-04T08:00:00\u005a`
  log: List<Text> = [
    "\u{feff}" + report(date, "4.5e1", `"street":"N/A"`, lon: "-93.00") + "\r",
    " ",
    report("01-05", "45.0001", `"street":" Caf\u00e9 Rd","direction":"south-west"`),
    report("01-06", "45.01", `"uncertainty":40`),
    report("01-07", "45.0101", `"uncertainty":5.004`),
    report("01-08", "45.0102", `"uncertainty":5`),
  ]
  expect_list("--default-uncertainty 5.01", log, [
    stop([2], "45.0101", since: "01-06", uncertainty: 5, reports: 3),
    stop(
      [1],
      "4.5e1",
      since: date,
      uncertainty: 6,
      street: ` Caf\u00e9 Rd`,
      direction: "SW",
      reports: 2,
      lon: "-93.00",
    ),
  ])
}

test "with no open case, nothing is written" with scenarios {
  log: List<Text> = [report("01-01", "45"), repair_of("01-02", "1")]
  expect_list("", log[..each(0, 2)], [])
}

test "no list is written after a bad line" with scenarios {
  expect_run("--work-list", [report("01-02", "45"), report("01-01", "45.01")], CommandResult {
    exit_code: 1,
    stderr: "potholes: line 2: its time is before the previous line's\n",
  })
}

test "a list that can't be written exits with 3" with scenarios {
  with_tool([report("01-01", "45")], () => {
    process = start_command("--work-list log.jsonl")
    process.close_output()
    expect process.wait_for_exit(1m) == 3
  })
}

test "two precise holes 56 meters apart are two stops" with scenarios {
  log = [report("01-04", "45", `"uncertainty":3`), report("01-04", "45.0005", `"uncertainty":3`)]
  expect_list("", log, [
    stop([1], "45", since: "01-04", uncertainty: 3),
    stop([2], "45.0005", since: "01-04", uncertainty: 3),
  ])
}

test "cases share a stop within their uncertainties plus the tolerance" with scenarios {
  log = [
    report("01-04", "45"),
    report("01-04", "45.00021"),
    report("01-04", "45.00042"),
    report("01-04", "45.02"),
    report("01-04", "45.02022"),
    report("01-04", "45.01", `"uncertainty":0`),
    report("01-04", "45.0105", `"uncertainty":0`),
    report("01-04", "45.01029", `"uncertainty":30`),
  ]
  expect_list("--max-radius 20 --tolerance 4", log, [
    stop([1, 2], "45", since: "01-04", reports: 2),
    stop([7, 8], "45.0105", since: "01-04", uncertainty: 0, reports: 2),
    stop([3], "45.00042", since: "01-04"),
    stop([4], "45.02", since: "01-04"),
    stop([5], "45.02022", since: "01-04"),
    stop([6], "45.01", since: "01-04", uncertainty: 0),
  ])
}

test "repairing a very vague case doesn't pass by a hole kilometers away" with scenarios {
  log = [
    report("01-04", "45", `"uncertainty":5`),
    report("01-04", "45.02", `"uncertainty":5000`),
    report("01-04", "45.02135", `"uncertainty":5`),
    report("01-04", "45.01856", `"uncertainty":5`),
    repair("01-05", "45.02", `"uncertainty":3,"case":2`),
  ]
  expect_list("", log, [
    stop([1], "45", since: "01-04", uncertainty: 5),
    stop([4], "45.01856", since: "01-04", uncertainty: 5),
    stop([3], "45.02135", since: "01-04", uncertainty: 5, status: "maybe_repaired"),
  ])
}

test "neither a very vague repair nor a very vague open case reaches a kilometer" with scenarios {
  log = [
    report("01-04", "45"),
    report("01-04", "45.02", `"uncertainty":5000`),
    report("01-04", "45.03"),
    repair("01-05", "45.01", `"uncertainty":5000`),
    repair_of("01-06", "3"),
  ]
  expect_list("", log, [
    stop([1], "45", since: "01-04"),
    stop([2], "45.02", since: "01-04", uncertainty: 5000),
  ])
}

test "a stop doesn't take the street of a very vague report kilometers away" with scenarios {
  log = [
    report("01-04", "45", `"uncertainty":3`),
    report("01-04", "45.02", `"uncertainty":3000,"street":"Elm St","direction":"S"`),
    report("01-04", "45.00095", `"uncertainty":3000`),
    report("01-04", "44.999", `"uncertainty":3000`),
  ]
  expect_list("", log, [
    stop([1, 3], "45", since: "01-04", uncertainty: 3, reports: 2),
    stop([2], "45.02", since: "01-04", uncertainty: 3000, street: "Elm St", direction: "S"),
    stop([4], "44.999", since: "01-04", uncertainty: 3000),
  ])
}

test "a repair of a number that was never given closes and passes by nothing" with scenarios {
  log = [report("01-04", "45"), repair("01-05", "45", `"case":2`), report("01-06", "45.01")]
  expect_list("", log, [stop([1], "45", since: "01-04"), stop([2], "45.01", since: "01-06")])
}
