// potholes [--work-list] [FILE]
//
// Stamps each line of a log with its case, or lists the stops that crews should make.
must only panic explicitly

import cli
import io
import json
import ./backlog { Backlog }
import ./cases { Casebook, OutOfOrder }
import ./exit_codes
import ./geo
import ./lines { NotUtf8 }
import ./options { Options }
import ./stamping { OutputLost, pass_line_on }
import ./work_list { record_line }

fn main() -> u8 {
  options = cli.read<Options>("potholes") catch e { return cli.report(e) }
  if options.work_list { list_work(options) } else { stamp_input(options) }
}

// Returns the exit code.
fn stamp_input(options: Options) -> u8 {
  claim never uses Stdout except [pass_line_on]
  claim Casebook.new.calls.size == 1

  // No line is passed on after one that was bad or lost, and the run then reports a failure.
  claim before pass_line_on(_, _, _) { pass_line_on never failed }
  claim if pass_line_on failed _ { result != 0 }

  default_uncertainty = geo.length(options.default_uncertainty)
  var book = Casebook(options.reach(), options.patch_window())
  read_log(options.file, line => {
    claim pass_line_on.calls.size == 1
    claim before pass_line_on(asked, passed, _) { identical(asked, old book) and passed == line }
    claim every pass_line_on(left, _, _) returned _ { identical(book, left) }

    pass_line_on(edit book, line, default_uncertainty)
  })
}

// Returns the exit code.
fn list_work(options: Options) -> u8 {
  // A list of part of the log would send crews to repaired holes, and leave out new ones.
  claim never uses Stdout except [io.write_stdout]
  claim before io.write_stdout(_) { record_line never failed }
  claim if record_line failed _ { result != 0 }
  claim if io.write_stdout failed _ { result == 3 }

  default_uncertainty = geo.length(options.default_uncertainty)
  var backlog = Backlog(options.reach(), options.patch_window())
  exit_code = read_log(options.file, line => record_line(edit backlog, line, default_uncertainty))
  if exit_code != 0 { return exit_code }
  prove record_line never failed

  io.write_stdout(work_list.text(backlog)) catch _ { return exit_codes.report_lost_list() }
  0
}

// Gives `handle` each line of the log, and returns the exit code. A bad line ends the run. If it
// were skipped and mended later, the lines after it would get other numbers in the next run.
fn read_log(
  file: cli.FileOrDash?,
  handle: fn([u8]) fails NotUtf8 | json.Error | OutOfOrder | OutputLost,
) -> u8 {
  var line_number = 0
  io.reader_or_stdin(file?.path()).each_line(line => {
    line_number += 1
    handle(line)
  }) catch e {
    return match e {
      NotUtf8(_) => exit_codes.report_bad_line(line_number, "it isn't UTF-8")
      json.Error(mistake) => exit_codes.report_bad_line(line_number, "{mistake}")
      OutOfOrder(_) =>
        exit_codes.report_bad_line(line_number, "its time is before the previous line's")
      io.Error(reason) => exit_codes.report_unreadable_input(reason)
      OutputLost(_) => exit_codes.report_lost_line(line_number)
    }
  }

  0
}
