// Reads a line of input, which is a JSON object, and adds the stamp to it.
import json { Json, RawJson }
import time
import ./cases { Stamp, Status }
import ./geo { Latitude, Length, Longitude, Meters, Point }
import ./sides { Direction, Side }
import ./sightings { Position, Sighting }
import ./streets { Street }

pub type Event =
  | report(Sighting, quoted_case: Int?)
  | repair_at(Sighting)
  | repair_of(case_number: Int, position: Position?)

pub data Entry { time: Moment, event: Event }

// A line's text, less any byte-order marks before it, and what it says.
pub data Line { text: Str, entry: Entry }

pub type NotUtf8 {}

// The fields of a sighting that a work list copies, exactly as they were written.
pub data Wording is Json { time: RawJson, lat: RawJson, lon: RawJson, street: RawJson? }

const byte_order_mark = "\u{feff}"

// Reads a line as it arrives. Returns none if it's blank.
pub fn read_raw(raw_line: [u8], default_uncertainty: Length) -> Line? {
  spec content = after_marks(raw_line)
  claim if fails { not is_blank(content) and is_unreadable(content) }
  claim if succeeds { (result is none) == is_blank(content) }
  claim if succeeds and result is some(line) {
    line.text.bytes == content and any read(text, uncertainty) returned entry {
      text.bytes == content and uncertainty == default_uncertainty and entry == line.entry
    }
  }

  bytes = without_marks(raw_line)
  if bytes.trim().is_empty() { return none }
  text = bytes.utf8() else fail NotUtf8 {}
  Line { text, entry: read(text, default_uncertainty) }
}

// Exports that are joined into one log each bring their own mark, and an empty one brings only
// that.
fn without_marks(line: [u8]) -> [u8] {
  claim result == after_marks(line)

  var rest = line
  while rest.strip_prefix(byte_order_mark) is some(shorter) { rest = shorter }
  rest
}

pub fn read(line: Str, default_uncertainty: Length) -> Entry {
  doc = json.parse(line)
  object = doc.root()
  if object.as_object() is none { fail object.error("must be a JSON object") }
  entry = Entry {
    time: read_time(object.at("time")),
    event: read_event(object, default_uncertainty),
  }

  if entry.event is not :repair_of(_, _) { refuse_if_present(object, "case") }
  refuse_if_present(object, "case_status")
  entry
}

fn refuse_if_present(object: json.Node, name: Str) {
  if object.get(name) is some(field) { fail field.error("is already there, and can't change") }
}

fn read_event(object: json.Node, default_uncertainty: Length) -> Event {
  kind = object.at("type")
  match kind.text() {
    "report" => :report(read_sighting(object, default_uncertainty), read_quoted_case(object))
    "repair" if object.get("case") is some(number) =>
      :repair_of(read_case_number(number), read_optional_position(object, default_uncertainty))
    "repair" => :repair_at(read_sighting(object, default_uncertainty))
    else => fail kind.error("must be report or repair")
  }
}

fn read_case_number(field: json.Node) -> Int {
  // `int` alone would take a very large number in quotes.
  if field.value() is :text(_) { fail field.error("must be a whole number") }
  field.int()
}

fn read_quoted_case(object: json.Node) -> Int? {
  field = object.at("quoted_case")
  match field.value() {
    :missing | :null => none

    // A whole number outside this range was never given to a case, so it counts as no quote.
    :number(text) if is_whole(text) => field.decimal(1, Int.max_value(), places: 0) catch _ { none }
    else => fail field.error("must be a whole number")
  }
}

// This goes by a JSON number's digits, since it may be too large for an Int and too exact for a
// float.
fn is_whole(number: Str) -> Bool {
  (mantissa, exponent) = number.trim_prefix("-").cut_in(ascii_set("eE"))
  (before_point, _) = mantissa.cut('.')
  digit_count = mantissa.replace(".", "").trim_end_chars("0").size
  if digit_count == 0 { return true }

  // An exponent that's too large for an Int moves the point past every digit.
  power = exponent else "0"
  shift = power.to_int() else return not power.starts_with("-")
  digit_count - before_point.size <= shift
}

fn read_time(field: json.Node) -> Moment {
  text = field.text()
  moment = time.parse(text) else fail field.error("must be a time such as 2027-01-07T08:30:00Z")

  // A leap second is parsed as the second after it, so its fraction could put it ahead of lines
  // that really came later.
  is_leap_second = text.contains(":60")
  if is_leap_second { moment.round_down(1s) } else { moment }
}

fn read_position(object: json.Node, default_uncertainty: Length) -> Position {
  point = Point.at(object.at("lat").decode<Latitude>(), object.at("lon").decode<Longitude>())
  field = object.at("uncertainty")
  uncertainty = if field.has_value() {
    geo.length(field.decode<Meters>())
  } else {
    default_uncertainty
  }

  Position { point, uncertainty }
}

fn read_optional_position(object: json.Node, default_uncertainty: Length) -> Position? {
  is_given = object.at("lat").has_value() or object.at("lon").has_value()
  if is_given { read_position(object, default_uncertainty) } else { none }
}

fn read_sighting(object: json.Node, default_uncertainty: Length) -> Sighting {
  position = read_position(object, default_uncertainty)
  street = Street.read(object.at("street").opt_text() else "")
  Sighting { position, street, side: read_side(object) }
}

// A direction that can't be read is refused. Ignoring it would let the report cross the road.
fn read_side(object: json.Node) -> Side? {
  field = object.at("direction")
  word = try field.opt_text()
  if word.is_blank() { return none }
  is_divided = object.at("divided").opt_bool() else true
  direction = Direction.read(word) else fail field.error("must be N, NE, E, SE, S, SW, W or NW")
  Side { direction, is_divided }
}

// This takes a second pass over the line, since a parsed document has lost its strings' escapes.
pub fn read_wording(line: Str) -> Wording { json.decode<Wording>(line) }

// The line isn't encoded again, so that the caller's own fields keep their exact spelling.
pub fn stamped(line: Str, event: Event, stamp: Stamp) -> Text {
  claim is_stamped(result, line, event, stamp)

  members = line.trim_end().strip_suffix("}") else panic("the line was read as an object")
  number = if event is :repair_of(_, _) { "" } else { ",\"case\":{stamp.number}" }
  "{members}{number},\"case_status\":\"{stamp.status.name}\"}"
}

// The rest are terms for claims.

pub spec fn after_marks(line: [u8]) -> [u8] {
  if line.size >= 3 and line[..3] == [0xef, 0xbb, 0xbf] { after_marks(line[3..]) } else { line }
}

pub spec fn is_blank(bytes: [u8]) -> Bool {
  every byte in bytes { byte.is_space() }
}

spec fn is_unreadable(bytes: [u8]) -> Bool {
  bytes.utf8() is none or any read(text, _) failed _ { text.bytes == bytes }
}

// The line can't be read, or is earlier than the one before it. Nothing else may stop a log.
pub spec fn is_bad_line(bytes: [u8], previous_time: Moment) -> Bool {
  is_unreadable(bytes)
    or any read(text, _) returned entry { text.bytes == bytes and entry.time < previous_time }
}

spec fn word_for(status: Status) -> [u8] {
  match status {
    :new => "new"
    :repeat => "repeat"
    :possible_failed_patch => "possible_failed_patch"
    :closed => "closed"
    :forgotten => "forgotten"
    :too_far => "too_far"
    :no_such_case => "no_such_case"
  }
}

// A repair that names its case has the number already.
spec fn members_for(event: Event, stamp: Stamp) -> [u8] {
  status = `,"case_status":"`.bytes + word_for(stamp.status) + ['"']
  if event is :repair_of(_, _) { return status }
  `,"case":`.bytes + signed_decimal(stamp.number) + status
}

// The output is the line, byte for byte, with the stamp before its closing brace.
pub spec fn is_stamped(output: [u8], line: [u8], event: Event, stamp: Stamp) -> Bool {
  any end in 0..line.size {
    line[end] == '}'
      and is_blank(line[end + 1..])
      and output == line[..end] + members_for(event, stamp) + ['}']
  }
}
