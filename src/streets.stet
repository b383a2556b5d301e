// Street names, in a form that doesn't depend on how a caller spelled them.
import text_search
import unicode

// "N. Main Street" has the name "nmain" and the kind "st". Callers often leave the kind out.
pub data Street { name: Text, kind: Text? }

const kinds: Map<Text, Text> = Map.of_pairs([
  ("street", "st"),
  ("avenue", "ave"),
  ("av", "ave"),
  ("road", "rd"),
  ("boulevard", "blvd"),
  ("drive", "dr"),
  ("lane", "ln"),
  ("court", "ct"),
  ("place", "pl"),
  ("terrace", "ter"),
  ("circle", "cir"),
  ("parkway", "pkwy"),
  ("highway", "hwy"),
  ("expressway", "expy"),
  ("freeway", "fwy"),
  ("way", "way"),
])

const short_kinds: Set<Text> = Set.of(kinds.values())

const other_words: Map<Text, Text> = Map.of_pairs([
  ("north", "n"),
  ("south", "s"),
  ("east", "e"),
  ("west", "w"),
  ("northeast", "ne"),
  ("northwest", "nw"),
  ("southeast", "se"),
  ("southwest", "sw"),
  ("saint", "st"),
  ("mount", "mt"),
  ("fort", "ft"),
  ("first", "1st"),
  ("second", "2nd"),
  ("third", "3rd"),
  ("fourth", "4th"),
  ("fifth", "5th"),
  ("sixth", "6th"),
  ("seventh", "7th"),
  ("eighth", "8th"),
  ("ninth", "9th"),
  ("tenth", "10th"),
])

// Returns none if the text has no words.
pub fn Street.read(text: Str) -> Street? {
  folded = text_search.fold(text)
  var words = unicode.split_where(folded, is_separator).filter(word => word != "").map(shorten)
  if words.is_empty() { return none }

  // A first word is always part of the name, as in "St Charles" and "Avenue A".
  var kind: Text? = none
  if words.find_last_where(word => short_kinds.has(word)) is some(at) and at > 0 {
    kind = words.remove(at)
  }

  Street { name: words.join(""), kind }
}

fn is_separator(c: Char) -> Bool { c.is_space() or unicode.is_punctuation_or_symbol(c) }

fn shorten(word: Str) -> Text { kinds.get(word) else other_words.get(word) else word }

// Says whether two lines could mean one street. What either leaves out can't disagree.
pub fn could_be_same(first: Street?, second: Street?) -> Bool {
  a = first else return true
  b = second else return true
  a.name == b.name and (a.kind is none or b.kind is none or a.kind == b.kind)
}

// Of two that could be the same street, returns the one that says more.
pub fn fuller(first: Street?, second: Street?) -> Street? {
  if second is none or first?.kind is not none { first } else { second }
}
