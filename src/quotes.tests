// Runs reports that quote a case number through the real main.
import server/scenarios { CommandResult }
import ./command {
  expect_list, expect_run, expect_stamps, repair, repair_of, report, stop, with_stamp,
}

test "a report that quotes a case becomes one of its lines" with scenarios {
  first = `"uncertainty":5,"street":"Main St","direction":"N"`
  second = `"uncertainty":5,"street":"Main Street","direction":"NB","quoted_case":1`
  expect_stamps("", [
    (report("01-04", "45.0001", first), 1, "new"),
    (report("01-05", "45.0004", second), 1, "repeat"),
    (report("01-06", "45.0004", `"uncertainty":5`), 1, "repeat"),
  ])
}

test "the quoted case wins over a nearer one" with scenarios {
  expect_stamps("", [
    (report("01-04", "45.0001", `"uncertainty":5`), 1, "new"),
    (report("01-04", "45.0004", `"uncertainty":5`), 2, "new"),
    (report("01-05", "45.0003", `"quoted_case":1`), 1, "repeat"),
    (report("01-06", "45.0003"), 2, "repeat"),
  ])
}

test "a quote of a recently closed case is a possible failed patch, and opens it" with scenarios {
  quote = `"uncertainty":5,"quoted_case":1`
  expect_stamps("", [
    (report("01-04", "45.0001", `"uncertainty":5`), 1, "new"),
    (repair_of("01-05", "1"), 1, "closed"),
    (report("02-04", "45.0004", quote), 1, "possible_failed_patch"),
    (report("03-20", "44.9998", quote), 1, "repeat"),
  ])
}

test "a number that's forgotten or was never given counts as none" with scenarios {
  expect_stamps("", [
    (report("01-04", "45.0001", `"uncertainty":5`), 1, "new"),
    (repair_of("01-05", "1"), 1, "closed"),
    (report("02-05", "45.0001", `"uncertainty":5,"quoted_case":1`), 2, "new"),
    (report("02-06", "45.0001", `"uncertainty":5,"quoted_case":3`), 2, "repeat"),
    (report("02-06", "45.0001", `"uncertainty":5,"quoted_case":0`), 2, "repeat"),
    (report("02-07", "45.0004", `"uncertainty":5,"quoted_case":null`), 3, "new"),
    (report("02-08", "45.01", `"uncertainty":5,"quoted_case":99`), 4, "new"),
  ])
}

test "a quote from across the road, another street or too far away counts as none" with scenarios {
  expect_stamps("", [
    (report("01-04", "45", `"street":"Main St","direction":"N"`), 1, "new"),
    (report("01-05", "45", `"street":"Main St","direction":"S","quoted_case":1`), 2, "new"),
    (report("01-05", "45", `"street":"Oak Ave","quoted_case":1`), 3, "new"),
    (report("01-05", "45.000451", `"uncertainty":900,"quoted_case":1`), 4, "new"),
    (report("01-05", "45.000449", ` "quoted_case" : 1.0 `), 1, "repeat"),
    (report("01-05", "45", `"direction":"N","quoted_case":2`), 1, "repeat"),
  ])
}

test "a quote that's followed reaches past the uncertainties, but not past the radius"
    with scenarios {
  expect_stamps("", [
    (report("01-04", "45", `"street":"Main St","direction":"N"`), 1, "new"),
    (report("01-05", "45", `"direction":"S","quoted_case":1`), 2, "new"),
    (report("01-05", "45.0003", `"street":"Oak Ave","quoted_case":1`), 3, "new"),
    (report("01-05", "44.9995", `"uncertainty":900,"quoted_case":1`), 4, "new"),
    (report("01-05", "44.9996", `"quoted_case":1.0`), 1, "repeat"),
  ])
}

test "a quote that isn't a whole number is a bad line" with scenarios {
  log = [
    report("01-04", "45.0001", `"uncertainty":5`),
    report("01-05", "45.0001", `"uncertainty":5,"quoted_case":"1"`),
    report("01-06", "45.0001", `"uncertainty":5`),
  ]
  stderr = "potholes: line 2: \"quoted_case\": must be a whole number\n"
  (arguments, stdout) = each(("", with_stamp(log[0], 1, "new")), ("--work-list", ""))
  expect_run(arguments, log, CommandResult { exit_code: 1, stdout, stderr })
}

test "a quote means nothing in a repair" with scenarios {
  expect_stamps("", [
    (report("01-04", "45.0001", `"uncertainty":5`), 1, "new"),
    (report("01-04", "45.0004", `"uncertainty":5`), 2, "new"),
    (repair("01-05", "45.0004", `"uncertainty":5,"quoted_case":1`), 2, "closed"),
    (repair_of("01-06", "1", `"quoted_case":"none"`), 1, "closed"),
  ])
}

test "a report that quotes a case counts toward its stop" with scenarios {
  details = `"uncertainty":3,"street":"Main St","direction":"N","quoted_case":1`
  log = [report("01-04", "45.0001"), report("01-05", "45.0004", details)]
  expect_list("", log, [
    stop(
      [1],
      "45.0004",
      since: "01-04",
      uncertainty: 3,
      street: "Main St",
      direction: "N",
      reports: 2,
    ),
  ])
}
