fn agree(a: Str, b: Str) -> Bool {
  one = Street.read(a) else return true
  other = Street.read(b) else return true
  expect one.agrees_with(other) == other.agrees_with(one)
  one.agrees_with(other)
}

expect Street.read("N. Main Street") == Street {
  readings: [
    Reading { name: "nmain st ", kind: none, compass_point: none },
    Reading { name: "nmain", kind: "st", compass_point: none },
    Reading { name: "main st ", kind: none, compass_point: "n" },
    Reading { name: "main", kind: "st", compass_point: "n" },
  ],
}

expect Street.read("St Charles")
  == Street { readings: [Reading { name: "stcharles", kind: none, compass_point: none }] }

expect Street.read(each("", "  ", " - ?")) is none

test "spelling doesn't tell streets apart" {
  expect agree("Main Street", each("main st", " MAIN  ST. ", "Main\u{a0}St", "Main\tSt"))
  expect agree("Saint Charles Avenue", "St. Charles Av")
  expect agree("West Fifth Street", "W 5th St")
  expect agree("O'Neil Road", "ONeil Rd")
  expect agree("César Chávez Blvd", "Cesar Chavez Boulevard")
  expect agree("Avenue A", "Ave A")
  expect agree("K Street Northwest", "K St N.W.")
}

// Each row has the spellings of one word. The kinds are abbreviated as the US Postal Service does.
const kind_spellings: List<Text> = [
  "Street St", "Avenue Ave Av", "Road Rd", "Boulevard Blvd", "Drive Dr", "Lane Ln", "Court Ct",
  "Place Pl", "Terrace Ter", "Circle Cir", "Parkway Pkwy", "Highway Hwy", "Expressway Expy",
  "Freeway Fwy", "Trail Trl", "Way",
]

const compass_spellings: List<Text> = [
  "North N", "South S", "East E", "West W", "Northeast NE", "Northwest NW", "Southeast SE",
  "Southwest SW",
]

const name_spellings: List<Text> = [
  "Saint St", "Mount Mt", "Fort Ft", "First 1st", "Second 2nd", "Third 3rd", "Fourth 4th",
  "Fifth 5th", "Sixth 6th", "Seventh 7th", "Eighth 8th", "Ninth 9th", "Tenth 10th", "Eleventh 11th",
  "Twelfth 12th", "Thirteenth 13th", "Fourteenth 14th", "Fifteenth 15th", "Sixteenth 16th",
  "Seventeenth 17th", "Eighteenth 18th", "Nineteenth 19th", "Twentieth 20th",
]

// Each spelling, with the number of its row.
fn numbered(rows: [Text]) -> List<(Int, Text)> {
  var spellings = List<(Int, Text)>()
  for index, row in rows {
    for word in row.words() { spellings.push((index, word)) }
  }

  spellings
}

test "each kind of street agrees with its abbreviations, and with no other kind" {
  for (row, word) in numbered(kind_spellings) {
    expect agree("Oak {word}", "Oak")
    for (other_row, other) in numbered(kind_spellings) {
      expect agree("Oak {word}", "Oak {other}") == (row == other_row)
    }
  }
}

test "each word in a name agrees with its abbreviation, and with no other word" {
  spellings = numbered(compass_spellings + name_spellings)
  for (row, word) in spellings {
    expect agree("{word} Oak Rd", "Oak Rd") == (row < compass_spellings.size)
    for (other_row, other) in spellings {
      expect agree("{word} Oak Rd", "{other} Oak Rd") == (row == other_row)
    }
  }
}

test "no abbreviation is left out of these tests" {
  rows = kind_spellings + compass_spellings + name_spellings
  tested = Set.of(numbered(rows).map(((_, word)) => word.lower_ascii()))
  for word in kinds.keys() + other_words.keys() { expect tested.has(word) }
}

test "a street or its kind may be left out" {
  expect agree("Main", "Main St") and agree("Main St", "Main")
  expect agree("K NW", "K St NW")
  expect agree("", "Main St") and agree("Main St", "")
}

test "different streets don't agree" {
  expect not agree("Main St", "Maine St")
  expect not agree("5th St", "5th Ave")
  expect not agree("Avenue A", "Avenue B")
  expect not agree("East Park Dr", "West Park Dr")
  expect not agree("Тверская улица", "Ямская улица")
}

test "a kind may be left out, even if another word could be one" {
  expect agree("N St Charles Ave", each("N St Charles", "St Charles", "Saint Charles N"))
  expect not agree(each("N St Charles Ave", "St Charles"), each("N Charles St", "Charles"))
  expect not agree("N St Charles", each("Charles", "Charles St"))
  expect agree("Old Court Rd", each("Old Court", "W Old Ct", "Old Court W"))
  expect not agree("Old Court Rd", each("Old Court Dr", "Old Rd", "Old"))
  expect not agree("Fore St", each("Forest Ave", "Forest"))
}

test "each compass point may be left out or moved, and agrees with no other" {
  spellings = numbered(compass_spellings) + [(5, "N.W."), (5, "North West"), (6, "S E")]
  for (row, point) in spellings {
    expect agree("{point} Main", "Main St") and agree("Main St {point}", "Main")
    for (other_row, other) in spellings {
      expect agree("{point} Main St", "{other} Main") == (row == other_row)
      expect agree("{point} Main St", "Main St {other}") == (row == other_row)
      expect agree("Main {point}", "Main St {other}") == (row == other_row)
    }
  }
}

test "a compass point stays if nothing or only a kind would be left" {
  expect not agree("North Ave", each("Avenue N", "Ave", "South Ave", "Avenue Rd"))
  expect not agree("Avenue N", each("Avenue", "N", "Avenue S"))
  expect not agree("N.W. Blvd", each("Blvd", "W Blvd", "Blvd NW"))
  expect not agree("North", each("South", "Main St"))
  expect agree("North Ave", "North")
  expect agree("N Court St", "Court St")
}

test "a street may be named for a compass point, and have another" {
  expect agree("W North Ave", each("North Ave", "North Ave W"))
  expect agree("W Avenue N", each("Avenue N", "Avenue N West"))
  expect agree("E St N.W.", each("E St", "NW E St"))
  expect agree("West St", each("N West St", "North West St"))
  expect agree("N West End Ave", "West End Ave")
  expect not agree("W North Ave", each("E North Ave", "West Ave"))
  expect not agree("E St NW", each("N St NW", "E St NE"))
}

test "a name may have a compass point at each end" {
  expect agree("N Main St W", each("N Main St", "Main St W", "Main St"))
  expect not agree("N Main St W", each("S Main St", "N Main St E", "NW Main St"))
  expect not agree("N 100 W", "W 100 N")
}

test "a letter in a word isn't a compass point" {
  expect not agree(each("St John's", "St John’s"), "St John")
  expect not agree("N'Dour St", "Dour St")
  expect not agree("Spark St", "Park St")
  expect agree("Spark St", "S Park St")
}

test "a zero-width space doesn't count" {
  at = each(0..=13)
  name = "N Main Street"
  expect Street.read("{name[..at]}\u{200b}{name[at..]}") == Street.read(name)
}

test "a street that isn't known is missing" {
  expect Street.read(each("unknown", " UnKnown\u{200b} ", "N/A", "n/a", "\u{200b}")) is none
  expect not agree(each("Unknown Rd", "N A", "NA", "N/A St"), "Main St")
}

test "any text agrees with itself" (text: Text) { expect agree(text, text) }
