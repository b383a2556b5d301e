// Asks the casebook about a line, and prints the line with its stamp.
import io
import ./cases { Casebook, Stamp }
import ./geo { Length }
import ./lines { Entry, Line, is_bad_line }

pub type OutputLost {}

pub fn pass_line_on(edit book: Casebook, raw_line: [u8], default_uncertainty: Length) {
  spec content = lines.after_marks(raw_line)

  // Each line is printed once, with its stamp. Only a blank one is passed over in silence.
  claim stamp_line.calls.size
    == if lines.is_blank(content) or lines.read_raw failed _ { 0 } else { 1 }
  claim before stamp_line(asked, line) {
    identical(asked, old book) and any lines.read_raw(raw, uncertainty) returned read {
      raw == raw_line and uncertainty == default_uncertainty and read == line
    }
  }

  claim every stamp_line(_, _) returned text { io.printed() == text.bytes + ['\n'] }
  claim if was_refused() or lines.is_blank(content) { Console.print never called }

  // It only fails for a bad line, or for one that couldn't be written.
  claim fails == (was_refused() or Stdout.flush returned :failed(_))
  claim not was_refused() or (not lines.is_blank(content) and is_bad_line(content, old book.now))

  // The next line meets the casebook that this one left.
  claim if lines.is_blank(content) { identical(book, old book) }
  claim every stamp_line(left, _) returned _ { identical(book, left) }

  // A line only counts as passed on once the system has taken all of it.
  claim if succeeds {
    after Console.print(_) returned _ { Stdout.flush returned :done }
  }

  line = lines.read_raw(raw_line, default_uncertainty) else return
  Console.print(stamp_line(edit book, line))

  // After one failed write, all later output is dropped, and a live feed has no end to wait for.
  if Stdout.flush() is not :done { fail OutputLost {} }
}

fn stamp_line(edit book: Casebook, line: Line) -> Text {
  // What's written is the line, with the casebook's one answer to it.
  claim questions_asked() <= 1
  claim if succeeds {
    any stamp: Stamp {
      was_answered(line.entry, stamp)
        and is_on_record(old book, book, line.entry, stamp)
        and lines.is_stamped(result, line.text, line.entry.event, stamp)
    }
  }

  claim fails == (line.entry.time < old book.now)

  book.advance_to(line.entry.time)
  stamp = match line.entry.event {
    :report(sighting, quoted_case) => book.report(sighting, quoted_case)
    :repair_at(sighting) => book.repair_at(sighting)
    :repair_of(number, position) => book.repair_of(number, position)
  }

  // This is the stamp that the claim above asks for.
  prove was_answered(line.entry, stamp) and is_on_record(old book, book, line.entry, stamp)
  lines.stamped(line.text, line.entry.event, stamp)
}

// The rest are terms for the claims above.

spec fn questions_asked() -> Int {
  Casebook.report.calls.size + Casebook.repair_at.calls.size + Casebook.repair_of.calls.size
}

spec fn was_refused() -> Bool { lines.read_raw failed _ or stamp_line failed _ }

// A casebook gave this stamp when it was asked about the entry, at the entry's time.
spec fn was_answered(entry: Entry, stamp: Stamp) -> Bool {
  match entry.event {
    :report(sighting, quoted_case) => any Casebook.report(book, asked, quote) returned answer {
      book.now == entry.time and asked == sighting and quote == quoted_case and answer == stamp
    }
    :repair_at(sighting) => any Casebook.repair_at(book, asked) returned answer {
      book.now == entry.time and asked == sighting and answer == stamp
    }
    :repair_of(number, position) => any Casebook.repair_of(book, asked, place) returned answer {
      book.now == entry.time and asked == number and place == position and answer == stamp
    }
  }
}

// The casebook that's kept for the next line has the entry under the stamp's number.
spec fn is_on_record(before: Casebook, after: Casebook, entry: Entry, stamp: Stamp) -> Bool {
  after.now == entry.time
    and (stamp.status != :closed or after.has_just_closed(stamp.number))
    and match entry.event {
      :report(sighting, _) | :repair_at(sighting) =>
        cases.was_filed(before, after, stamp.number, sighting)
      :repair_of(number, _) => stamp.number == number and after.history == before.history
    }
}
