// These tests run the real main on a simulated machine.
import server/scenarios { CommandResult, becomes_true, run_command, start_command }
import ./command {
  expect_run, expect_stamps, north, repair, repair_of, report, with_stamp, with_tool,
}

test "reports of one hole share a number" with scenarios {
  expect_stamps("", [
    (report("01-01", north(0), `"street":"Main St","direction":"N","id":"A-1"`), 1, "new"),
    (report("01-01", north(12), `"street":"main street"`), 1, "repeat"),
    (report("01-01", north(3), `"street":"Main St","direction":"S"`), 2, "new"),
    (report("01-02", north(3), `"street":"Oak Ave"`), 3, "new"),
    (report("01-02", north(-45), `"street":"Main","uncertainty":80`), 1, "repeat"),
    (report("01-03", north(-55), `"street":"Main","uncertainty":80`), 4, "new"),
  ])
}

fn report_on(street: Str, meters: Int) -> Text {
  report("01-01", north(meters), "\"street\":\"{street}\"")
}

test "one street that's written in several ways gives a hole one case" with scenarios {
  spellings_by_hole: List<List<Text>> = [
    ["N Main St", "Main St", "Main St N", "Main"],
    ["5th St", "N.W. Fifth St"],
    ["N St Charles", "N St Charles Ave", "St Charles"],
    ["Old Court Rd", "Old Court"],
    ["Eleventh St", "W 11th"],
    ["Oak Trail", "Oak Trl", "Oak"],
    ["Unknown", `Main St\u200b`, "Main St", "n/a"],
  ]
  var rows = List<(Text, Int, Text)>()
  for hole, spellings in spellings_by_hole {
    for index, street in spellings {
      rows.push(
        (report_on(street, 1000 * hole), hole + 1, if index == 0 { "new" } else { "repeat" })
      )
    }
  }

  expect_stamps("", rows)
}

test "a shorter name doesn't bring two streets together" with scenarios {
  expect_stamps("", [
    (report_on("Main St", 0), 1, "new"),
    (report_on("N Main St", 0), 1, "repeat"),
    (report_on("S Main St", 0), 2, "new"),
    (report_on("Main St S", 0), 2, "repeat"),
    (report_on("Main", 0), 1, "repeat"),
    (report_on("Old Court", 1000), 3, "new"),
    (report_on("Old Court Rd", 1000), 3, "repeat"),
    (report_on("Old Court Dr", 1000), 4, "new"),
    (report_on("North Ave", 2000), 5, "new"),
    (report_on("Avenue N", 2000), 6, "new"),
    (report_on("E St", 3000), 7, "new"),
    (report_on("N St", 3000), 8, "new"),
    (report_on("N Main St", 4000), 9, "new"),
    (report_on("Main Ave", 4000), 10, "new"),
  ])
}

test "a street's name agrees with some close spellings, and not with others" with scenarios {
  expect_stamps("", [
    (report_on("Lakeshore Dr", 0), 1, "new"),
    (report_on("Lake Shore Dr", 0), 1, "repeat"),
    (report_on("Westwood Dr", 1000), 2, "new"),
    (report_on("West Wood Dr", 1000), 3, "new"),
    (report_on("Main St E", 2000), 4, "new"),
    (report_on("Maine St", 2000), 4, "repeat"),
    (report_on("César Chávez Blvd", 3000), 5, "new"),
    (report_on("cesar chavez boulevard", 3000), 5, "repeat"),
    (report_on("N 100 W", 4000), 6, "new"),
    (report_on("W 100 N", 4000), 7, "new"),
    (report_on("Fore St", 5000), 8, "new"),
    (report_on("Forest Ave", 5000), 9, "new"),
    (report_on("Old Court Rd", 6000), 10, "new"),
    (report_on("W Old Ct", 6000), 10, "repeat"),
  ])
}

test "a case keeps to one side, unless all of its lines say that the road is undivided"
    with scenarios {
  expect_stamps("", [
    (report("01-04", "45", `"direction":"N","divided":false`), 1, "new"),
    (report("01-04", "45", `"direction":"S","divided":false`), 1, "repeat"),
    (report("01-04", "45", `"direction":"S"`), 2, "new"),
    (report("01-04", "45.01", `"direction":"NE"`), 3, "new"),
    (report("01-04", "45.01", `"direction":"north"`), 3, "repeat"),
    (report("01-04", "45.01", `"direction":"EB"`), 4, "new"),
    (report("01-04", "45.01"), 3, "repeat"),
  ])
}

test "a report soon after a repair is a possible failed patch" with scenarios {
  expect_stamps("--patch-days 7", [
    (report("01-01", north(0)), 1, "new"),
    (report("01-01", north(300)), 2, "new"),
    (repair("01-02", north(4)), 1, "closed"),
    (repair("01-02", north(300)), 2, "closed"),
    (report("01-09", north(0)), 1, "possible_failed_patch"),
    (report("01-10", north(0)), 1, "repeat"),
    (report("01-10", north(300)), 3, "new"),
  ])
}

test "a precise report doesn't pull a case away from its earlier ones" with scenarios {
  expect_stamps("", [
    (report("01-01", north(0), `"uncertainty":10`), 1, "new"),
    (report("01-01", north(23), `"uncertainty":9`), 1, "repeat"),
    (report("01-01", north(44), `"uncertainty":8`), 1, "repeat"),
    (report("01-01", north(0), `"uncertainty":10`), 1, "repeat"),
    (report("01-01", north(21), `"uncertainty":8`), 1, "repeat"),
    (report("01-01", north(-6), `"uncertainty":10`), 2, "new"),
  ])
}

test "an exact repair doesn't hide a failed patch" with scenarios {
  expect_stamps("", [
    (report("01-01", north(0), `"direction":"N"`), 1, "new"),
    (repair("01-02", north(14), `"uncertainty":0`), 1, "closed"),
    (report("01-03", north(-3)), 1, "possible_failed_patch"),
    (report("01-03", north(0), `"direction":"S"`), 2, "new"),
  ])
}

test "each distance has an option" with scenarios {
  arguments =
    each("--max-radius 19.5", "--default-uncertainty 7", "--tolerance 0 --default-uncertainty 9")
  expect_stamps(arguments, [
    (report("01-01", north(0)), 1, "new"),
    (report("01-01", north(17)), 1, "repeat"),
    (report("01-01", north(-20)), 2, "new"),
  ])
}

test "the default distances are those in README.md" with scenarios {
  // For reports with these members, the meters at which they stop sharing a case.
  (members, limit) = each(("", 25), (`"uncertainty":0`, 5), (`"uncertainty":999`, 50))
  expect_stamps("", [
    (report("01-01", north(0), members), 1, "new"),
    (report("01-01", north(limit, centimeters: -5), members), 1, "repeat"),
    (report("01-01", north(-limit, centimeters: -5), members), 2, "new"),
  ])
}

test "a repair is recent for 30 days by default" with scenarios {
  expect_stamps("", [
    (repair("01-01", north(0)), 1, "closed"),
    (repair("01-01", north(300)), 2, "closed"),
    (report("01-31", north(0)), 1, "possible_failed_patch"),
    (report("01-31T08:00:01Z", north(300)), 3, "new"),
  ])
}

test "a second repair starts the 30 days again, and they end at one moment in any zone"
    with scenarios {
  expect_stamps("", [
    (repair("01-01", "45"), 1, "closed"),
    (repair("01-01", "45.01"), 2, "closed"),
    (repair("01-20", "45"), 1, "closed"),
    (report("01-31T08:00:01Z", "45.01"), 3, "new"),
    (report("02-19T02:00:00-06:00", "45"), 1, "possible_failed_patch"),
    (report("02-19T08:00:01Z", "45"), 1, "repeat"),
  ])
}

test "a repair by number is closed, until its case is forgotten" with scenarios {
  expect_stamps("--patch-days 7", [
    (report("01-01", north(0)), 1, "new"),
    (repair("01-02", north(60), `"case":1`), 1, "closed"),
    (repair("01-03", north(60), `"case":1`), 1, "closed"),
    (repair("01-11", north(60), `"case":1`), 1, "forgotten"),
  ])
}

test "a repair by number doesn't close a case that's too far away" with scenarios {
  expect_stamps("", [
    (report("01-01", north(0)), 1, "new"),
    (repair("01-02", north(900), `"case":1`), 1, "too_far"),
    (repair("01-02", north(71), `"case":1`), 1, "too_far"),
    (report("01-03", north(0)), 1, "repeat"),
    (repair("01-04", north(69), `"case":1`), 1, "closed"),
    (report("01-05", north(0)), 1, "possible_failed_patch"),
    (report("01-05", north(2000), `"uncertainty":200`), 2, "new"),
    (repair("01-06", north(2240), `"case":2,"uncertainty":3`), 2, "closed"),
  ])
}

test "a repair that's too far away doesn't restart the recent period" with scenarios {
  expect_stamps("--patch-days 2", [
    (report("01-01", north(0)), 1, "new"),
    (repair_of("01-02", "1", `"lat":null,"lon":null`), 1, "closed"),
    (repair("01-04", north(900), `"case":1`), 1, "too_far"),
    (repair("01-05", north(900), `"case":1`), 1, "forgotten"),
    (report("01-05", north(0)), 2, "new"),
  ])
}

test "a repair of a number that was never given changes nothing, and the run goes on"
    with scenarios {
  expect_stamps("", [
    (report("01-04", north(0)), 1, "new"),
    (repair_of("01-05", "2"), 2, "no_such_case"),
    (repair("01-05", north(0), `"case":0`), 0, "no_such_case"),
    (repair_of("01-05", "-1"), -1, "no_such_case"),
    (report("01-06", north(1111)), 2, "new"),
    (report("01-07", north(1111)), 2, "repeat"),
    (report("01-07", north(0)), 1, "repeat"),
    (repair_of("01-08", "2"), 2, "closed"),
  ])
}

test "a repair of a number that was never given still sets the time" with scenarios {
  log = [repair_of("01-05", "1"), report("01-04", north(0))]
  expect_run("", log, CommandResult {
    exit_code: 1,
    stdout: with_stamp(log[0], 1, "no_such_case"),
    stderr: "potholes: line 2: its time is before the previous line's\n",
  })
}

test "`divided` is only read in a line that has a direction" with scenarios {
  log = [
    report("01-04", north(0), `"direction":"","divided":""`),
    report("01-04", north(0), `"divided":"no"`),
    repair("01-05", north(0), `"direction":null,"divided":0`),
    report("01-06", north(0), `"direction":"N","divided":""`),
  ]
  expect_run("", log, CommandResult {
    exit_code: 1,
    stdout: with_stamp(log[0], 1, "new")
      + with_stamp(log[1], 1, "repeat")
      + with_stamp(log[2], 1, "closed"),
    stderr: "potholes: line 4: \"divided\": must be true or false\n",
  })
}

test "it reads a file or standard input, and skips blank lines" with scenarios {
  line = report("01-01", north(0))
  stamped = CommandResult { stdout: with_stamp(line, 1, "new") }
  with_tool([line], () => {
    expect run_command("log.jsonl") == stamped
    expect run_command("-", input: "\u{feff}{line}\r\n \r\n\n") == stamped
    expect run_command("") == CommandResult {}
  })
}

test "exports that each begin with a byte-order mark can be joined" with scenarios {
  mark = "\u{feff}"
  empty_export = each("", mark, "{mark}\r\n")
  line = report("01-01", north(0), "\"note\":\"this {mark} stays\"")
  export = "{empty_export}{mark}{line}\n"
  with_tool([], () => {
    expect run_command("", input: export + export + empty_export)
      == CommandResult { stdout: with_stamp(line, 1, "new") + with_stamp(line, 1, "repeat") }
  })
}

test "a bad line ends the run, after the lines before it are written" with scenarios {
  (bad, problem) = each(
    (concat([report("01-01", north(0))]), "its time is before the previous line's"),
    (concat([report("01-02", north(0), `"case":9`)]), `"case": is already there, and can't change`),
    (concat([repair_of("01-01", "2")]), "its time is before the previous line's"),
    (concat([repair_of("01-02", `"2"`)]), `"case": must be a whole number`),
    (concat([repair_of("01-02", `"9007199254740993"`)]), `"case": must be a whole number`),
    (concat([repair_of("01-02", "9223372036854775808")]), `"case": must be a whole number`),
    (concat([repair_of("01-02", "2", `"lat":45`)]), `"lon": is needed`),
    (concat([repair_of("01-02", "1", `"lat":45`)]), `"lon": is needed`),
    (concat(["\{}"]), `"time": is needed`),
    (List.filled(1, u8(0xff)), "it isn't UTF-8"),
  )
  first = report("01-02", north(0))
  input = concat([first, "\n\n", bad, "\n", report("01-03", north(0))])
  stderr = "potholes: line 3: {problem}\n"
  with_tool([], () => {
    expect run_command("", input: input)
      == CommandResult { exit_code: 1, stdout: with_stamp(first, 1, "new"), stderr }
    expect run_command("--work-list", input: input) == CommandResult { exit_code: 1, stderr }
  })
}

test "blank lines and marks count toward a bad line's number" with scenarios {
  mark = "\u{feff}"
  east = `{ "id": 1.50, "type":"report", "time":"2027-01-04T08:00:00Z", "lat":0, "lon":179.99995,`
    + ` "more":{"a":"\u00e9}"} }`
  west = report("01-04", "0", lon: "-179.99995")
  stamped_west = with_stamp(west, 1, "repeat")
  log: List<Text> = ["{mark}{east} \r", "\r", mark, "{mark}{west}\r", stamped_west.trim_end(), west]
  stderr = "potholes: line 5: \"case\": is already there, and can't change\n"
  (options, stdout) = each(("", with_stamp(east, 1, "new") + stamped_west), ("--work-list", ""))
  with_tool([], () => {
    expect run_command("{options} -", input: log.join("\n") + "\n")
      == CommandResult { exit_code: 1, stdout, stderr }
  })
}

test "a missing file or a bad option exits with 2" with scenarios {
  with_tool([report("01-01", north(0))], () => {
    expect run_command("x")
      == CommandResult { exit_code: 2, stderr: "potholes: \"x\": no such file or folder\n" }
    expect run_command("--work-list x") == run_command("x")
    for radius in ["-1", "NaN", "inf", "1e8", "far"] {
      expect run_command("--max-radius {radius} log.jsonl").exit_code == 2
    }
  })
}

test "a report is stamped before the next one arrives" with scenarios {
  line = report("01-01", north(0))
  with_tool([], () => {
    process = start_command("")
    process.type_text(line + "\n")
    expect becomes_true(1s, () => process.stdout() == with_stamp(line, 1, "new"))
    process.close_input()
    expect process.wait_for_exit(1s) == 0
  })
}

test "a reader that goes away ends the tool with 141" with scenarios {
  with_tool([report("01-01", north(0))], () => {
    process = start_command("log.jsonl")
    process.close_output()
    expect process.wait_for_exit(1m) == 141
  })
}
