// Street names, in a form that doesn't depend on how a caller spelled them.
import text_search
import unicode

// One way to take a name apart. Callers often leave out the kind or the compass point.
pub data Reading { name: Text, kind: Text?, compass_point: Text? }

// A word may have more than one role, as "North" and "Court" do in "North Shore Court". So every
// reading is kept, and two streets agree if a reading of one agrees with a reading of the other.
pub data Street { readings: List<Reading> } where readings.size > 0

const kinds: Map<Text, Text> = Map.of_pairs([
  ("street", "st"),
  ("avenue", "ave"),
  ("av", "ave"),
  ("road", "rd"),
  ("boulevard", "blvd"),
  ("drive", "dr"),
  ("lane", "ln"),
  ("court", "ct"),
  ("place", "pl"),
  ("terrace", "ter"),
  ("circle", "cir"),
  ("parkway", "pkwy"),
  ("highway", "hwy"),
  ("expressway", "expy"),
  ("freeway", "fwy"),
  ("trail", "trl"),
  ("way", "way"),
])

const short_kinds: Set<Text> = Set.of(kinds.values())
const compass_points: Set<Text> = Set.of(["n", "s", "e", "w", "ne", "nw", "se", "sw"])

const other_words: Map<Text, Text> = Map.of_pairs([
  ("north", "n"),
  ("south", "s"),
  ("east", "e"),
  ("west", "w"),
  ("northeast", "ne"),
  ("northwest", "nw"),
  ("southeast", "se"),
  ("southwest", "sw"),
  ("saint", "st"),
  ("mount", "mt"),
  ("fort", "ft"),
  ("first", "1st"),
  ("second", "2nd"),
  ("third", "3rd"),
  ("fourth", "4th"),
  ("fifth", "5th"),
  ("sixth", "6th"),
  ("seventh", "7th"),
  ("eighth", "8th"),
  ("ninth", "9th"),
  ("tenth", "10th"),
  ("eleventh", "11th"),
  ("twelfth", "12th"),
  ("thirteenth", "13th"),
  ("fourteenth", "14th"),
  ("fifteenth", "15th"),
  ("sixteenth", "16th"),
  ("seventeenth", "17th"),
  ("eighteenth", "18th"),
  ("nineteenth", "19th"),
  ("twentieth", "20th"),
])

const zero_width_space = "\u{200b}"

// Returns none if the text has no words, or only says that the street isn't known.
pub fn Street.read(text: Str) -> Street? {
  folded = text_search.fold(text.replace(zero_width_space, ""))
  if unicode.trim(folded) is "unknown" | "n/a" { return none }
  words = unicode.split_where(folded, is_separator).filter(word => word != "").map(shorten)
  if words.is_empty() { return none }

  var readings = List<Reading>()
  add_readings(edit readings, words, none)

  // Most names have no compass point, and needn't be split again.
  if not words.any(word => compass_points.has(word)) { return Street { readings } }
  (at_start, at_end) = compass_point_sizes(folded)
  if at_start > 0 { add_readings_without(edit readings, words, at_start, 0) }
  if at_end > 0 { add_readings_without(edit readings, words, 0, at_end) }
  if at_start > 0 and at_end > 0 { add_readings_without(edit readings, words, at_start, at_end) }
  Street { readings }
}

// How many words at the start, and how many at the end, spell a compass point.
fn compass_point_sizes(folded: Str) -> (Size, Size) {
  // An apostrophe doesn't split a word here, or "St John's" would end in south.
  words = unicode
    .split_where(folded, c => c != '\'' and is_separator(c))
    .map(word => word.trim_chars("'"))
    .filter(word => word != "")
  size = words.size
  if size < 2 { return (0, 0) }
  (
    compass_point_size(words[0], words[..2], words[2..]),
    compass_point_size(words[size - 1], words[size - 2..], words[..size - 2]),
  )
}

// "N.W." and "North West" are one point, but "North West St" is the north part of West St.
fn compass_point_size(outer_word: Str, outer_pair: [Str], rest: [Str]) -> Size {
  if not compass_points.has(shorten(outer_word)) { return 0 }
  joined = outer_pair.join("")
  if compass_points.has(joined) { return 2 }
  if compass_points.has(shorten(joined)) and is_a_name(rest.map(shorten)) { 2 } else { 1 }
}

fn is_a_name(words: [Text]) -> Bool {
  words.size > 1 or words.any(word => not short_kinds.has(word))
}

// Adds the readings in which this many words at each end are compass points.
fn add_readings_without(edit readings: List<Reading>, words: [Text], at_start: Size, at_end: Size) {
  end = words.size - at_end
  if end < at_start or not is_a_name(words[at_start..end]) { return }

  // A point at each end keeps its place, since "N 100 W" and "W 100 N" are streets that cross.
  points = "{words[..at_start].join("")} {words[end..].join("")}"
  add_readings(edit readings, words[at_start..end], points.trim())
}

fn add_readings(edit readings: List<Reading>, words: [Text], compass_point: Text?) {
  // The kind may have been left out, even if another word looks like one.
  readings.push(Reading { name: whole_name(words), kind: none, compass_point })

  at = find_kind(words) else return
  rest = words[..at] + words[at + 1..]
  readings.push(Reading { name: rest.join(""), kind: words[at], compass_point })

  // This third reading only differs if another word could be a kind. It lets "Old Court Rd" agree
  // with "Old Court", whose whole name has "Court" set apart.
  readings.push_unique(Reading { name: whole_name(rest), kind: words[at], compass_point })
}

// A first word is always part of the name, as in "St Charles" and "Avenue A".
fn find_kind(words: [Text]) -> Size? {
  at = try words.find_last_where(word => short_kinds.has(word))
  if at > 0 { at } else { none }
}

// A word that could be the kind is set apart, so that "Fore St" isn't short for "Forest Ave".
fn whole_name(words: [Text]) -> Text {
  at = find_kind(words) else return words.join("")
  "{words[..at].join("")} {words[at]} {words[at + 1..].join("")}"
}

// The first test only saves a slow search of Unicode's tables.
fn is_separator(c: Char) -> Bool {
  c is not 'a'..='z' | '0'..='9' and (c.is_space() or unicode.is_punctuation_or_symbol(c))
}

fn shorten(word: Str) -> Text { kinds.get(word) else other_words.get(word) else word }

pub fn Street.agrees_with(self, other: Street) -> Bool {
  @readings.any(one => other.readings.any(another => one.agrees_with(another)))
}

// What either leaves out can't disagree.
fn Reading.agrees_with(self, other: Reading) -> Bool {
  @name == other.name
    and (@kind is none or other.kind is none or @kind == other.kind)
    and (@compass_point is none
      or other.compass_point is none
      or @compass_point == other.compass_point)
}
