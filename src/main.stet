// potholes [--work-list] [FILE]
//
// Exits with 1 at a bad line, with 2 for a bad option or input that can't be read, and with 3 if
// output was lost.
must only panic explicitly

import cli
import io
import json
import system
import ./backlog { Backlog }
import ./cases { Casebook, Stamp }
import ./geo { Length, Meters }
import ./holes { Reach }
import ./lines { Entry, Line, NotUtf8, is_bad_line }
import ./work_list

// Adds a case number to each pothole report, so that reports of the same hole share one.
data Options {
  file: cli.FileOrDash?,               // JSON lines in time order, or else standard input
  max_radius: Meters = 50.0,           // how far a case may reach from its first location
  tolerance: Meters = 5.0,             // how far apart two exact reports of one hole may be
  default_uncertainty: Meters = 10.0,  // for a line that gives none
  patch_days: u16 = 30,                // how long after a repair a report may be a failed patch
  work_list: Bool,                     // list the stops that crews should make, and stamp nothing
}

Options is cli.Cli {
  file as "FILE",
  max_radius as "--max-radius METERS",
  tolerance as "--tolerance METERS",
  default_uncertainty as "--default-uncertainty METERS",
  patch_days as "--patch-days DAYS",
  work_list as "--work-list"
}

fn Options.reach(self) -> Reach {
  Reach { max_radius: geo.length(@max_radius), tolerance: geo.length(@tolerance) }
}

fn Options.patch_window(self) -> Duration { 24h * @patch_days }

type OutputLost {}

fn stamp_line(edit book: Casebook, line: Line) -> Text {
  // What's written is the line, with the casebook's one answer to it.
  claim questions_asked() <= 1
  claim if succeeds {
    any stamp: Stamp {
      was_answered(line.entry, stamp)
        and is_on_record(old book, book, line.entry, stamp)
        and lines.is_stamped(result, line.text, line.entry.event, stamp)
    }
  }

  claim fails == (line.entry.time < old book.now)

  book.advance_to(line.entry.time)
  stamp = match line.entry.event {
    :report(sighting, quoted_case) => book.report(sighting, quoted_case)
    :repair_at(sighting) => book.repair_at(sighting)
    :repair_of(number, position) => book.repair_of(number, position)
  }

  // This is the stamp that the claim above asks for.
  prove was_answered(line.entry, stamp) and is_on_record(old book, book, line.entry, stamp)
  lines.stamped(line.text, line.entry.event, stamp)
}

fn pass_line_on(edit book: Casebook, raw_line: [u8], default_uncertainty: Length) {
  spec content = lines.after_marks(raw_line)

  // Each line is printed once, with its stamp. Only a blank one is passed over in silence.
  claim stamp_line.calls.size
    == if lines.is_blank(content) or lines.read_raw failed _ { 0 } else { 1 }
  claim before stamp_line(asked, line) {
    identical(asked, old book) and any lines.read_raw(raw, uncertainty) returned read {
      raw == raw_line and uncertainty == default_uncertainty and read == line
    }
  }

  claim every stamp_line(_, _) returned text { io.printed() == text.bytes + ['\n'] }
  claim if was_refused() or lines.is_blank(content) { Console.print never called }

  // It only fails for a bad line, or for one that couldn't be written.
  claim fails == (was_refused() or Stdout.flush returned :failed(_))
  claim not was_refused() or (not lines.is_blank(content) and is_bad_line(content, old book.now))

  // The next line meets the casebook that this one left.
  claim if lines.is_blank(content) { identical(book, old book) }
  claim every stamp_line(left, _) returned _ { identical(book, left) }

  // A line only counts as passed on once the system has taken all of it.
  claim if succeeds {
    after Console.print(_) returned _ { Stdout.flush returned :done }
  }

  line = lines.read_raw(raw_line, default_uncertainty) else return
  Console.print(stamp_line(edit book, line))

  // After one failed write, all later output is dropped, and a live feed has no end to wait for.
  if Stdout.flush() is not :done { fail OutputLost {} }
}

fn record_line(edit backlog: Backlog, raw_line: [u8], default_uncertainty: Length) {
  claim if fails {
    is_bad_line(lines.after_marks(raw_line), old backlog.book.now) or lines.read_wording failed _
  }

  line = lines.read_raw(raw_line, default_uncertainty) else return
  backlog.advance_to(line.entry.time)
  match line.entry.event {
    :report(sighting, quoted_case) =>
      backlog.report(sighting, lines.read_wording(line.text), quoted_case)
    :repair_at(sighting) => backlog.repair_at(sighting, lines.read_wording(line.text))
    :repair_of(number, position) => backlog.repair_of(number, position)
  }
}

fn report_bad_line(line_number: Int, problem: Str) -> u8 {
  io.report(1, "potholes: line {line_number}: {system.unquoted_line(problem)}")
}

// Gives `handle` each line of the log, and returns the exit code. A bad line ends the run. If it
// were skipped and mended later, the lines after it would get other numbers in the next run.
fn read_log(
  file: cli.FileOrDash?,
  handle: fn([u8]) fails NotUtf8 | json.Error | cases.Refusal | OutputLost,
) -> u8 {
  var line_number = 0
  io.reader_or_stdin(file?.path()).each_line(line => {
    line_number += 1
    handle(line)
  }) catch e {
    return match e {
      NotUtf8(_) => report_bad_line(line_number, "it isn't UTF-8")
      json.Error(mistake) => report_bad_line(line_number, "{mistake}")
      cases.Refusal(refusal) => report_bad_line(line_number, refusal.message)
      io.Error(reason) => io.report(2, "potholes: {reason}")
      OutputLost(_) => io.report(3, "potholes: line {line_number}: the output is incomplete")
    }
  }

  0
}

// Returns the exit code.
fn stamp_input(options: Options) -> u8 {
  claim never uses Stdout except [pass_line_on]
  claim Casebook.new.calls.size == 1

  // No line is passed on after one that was bad or lost, and the run then reports a failure.
  claim before pass_line_on(_, _, _) { pass_line_on never failed }
  claim if pass_line_on failed _ { result != 0 }

  default_uncertainty = geo.length(options.default_uncertainty)
  var book = Casebook(options.reach(), options.patch_window())
  read_log(options.file, line => {
    claim pass_line_on.calls.size == 1
    claim before pass_line_on(asked, passed, _) { identical(asked, old book) and passed == line }
    claim every pass_line_on(left, _, _) returned _ { identical(book, left) }

    pass_line_on(edit book, line, default_uncertainty)
  })
}

// Returns the exit code.
fn list_work(options: Options) -> u8 {
  // A list of part of the log would send crews to repaired holes, and leave out new ones.
  claim never uses Stdout except [io.write_stdout]
  claim before io.write_stdout(_) { record_line never failed }
  claim if record_line failed _ { result != 0 }
  claim if io.write_stdout failed _ { result == 3 }

  default_uncertainty = geo.length(options.default_uncertainty)
  var backlog = Backlog(options.reach(), options.patch_window())
  exit_code = read_log(options.file, line => record_line(edit backlog, line, default_uncertainty))
  if exit_code != 0 { return exit_code }
  prove record_line never failed

  io.write_stdout(work_list.text(backlog)) catch _ {
    return io.report(3, "potholes: the work list is incomplete")
  }

  0
}

fn main() -> u8 {
  options = cli.read<Options>("potholes") catch e { return cli.report(e) }
  if options.work_list { list_work(options) } else { stamp_input(options) }
}

// The rest are terms for the claims above.

spec fn questions_asked() -> Int {
  Casebook.report.calls.size + Casebook.repair_at.calls.size + Casebook.repair_of.calls.size
}

spec fn was_refused() -> Bool { lines.read_raw failed _ or stamp_line failed _ }

// A casebook gave this stamp when it was asked about the entry, at the entry's time.
spec fn was_answered(entry: Entry, stamp: Stamp) -> Bool {
  match entry.event {
    :report(sighting, quoted_case) => any Casebook.report(book, asked, quote) returned answer {
      book.now == entry.time and asked == sighting and quote == quoted_case and answer == stamp
    }
    :repair_at(sighting) => any Casebook.repair_at(book, asked) returned answer {
      book.now == entry.time and asked == sighting and answer == stamp
    }
    :repair_of(number, position) => any Casebook.repair_of(book, asked, place) returned answer {
      book.now == entry.time and asked == number and place == position and answer == stamp
    }
  }
}

// The casebook that's kept for the next line has the entry under the stamp's number.
spec fn is_on_record(before: Casebook, after: Casebook, entry: Entry, stamp: Stamp) -> Bool {
  after.now == entry.time
    and (stamp.status != :closed or after.has_just_closed(stamp.number))
    and match entry.event {
      :report(sighting, _) | :repair_at(sighting) =>
        cases.was_filed(before, after, stamp.number, sighting)
      :repair_of(number, _) => stamp.number == number and after.history == before.history
    }
}
