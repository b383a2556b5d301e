fn agree(a: Str, b: Str) -> Bool { could_be_same(Street.read(a), Street.read(b)) }

expect Street.read("N. Main Street") == Street { name: "nmain", kind: "st" }
expect Street.read("St Charles") == Street { name: "stcharles", kind: none }
expect Street.read(each("", "  ", " - ?")) is none

test "spelling doesn't tell streets apart" {
  expect agree("Main Street", each("main st", " MAIN  ST. ", "Main\u{a0}St", "Main\tSt"))
  expect agree("Saint Charles Avenue", "St. Charles Av")
  expect agree("West Fifth Street", "W 5th St")
  expect agree("O'Neil Road", "ONeil Rd")
  expect agree("César Chávez Blvd", "Cesar Chavez Boulevard")
  expect agree("Avenue A", "Ave A")
  expect agree("K Street Northwest", "K St N.W.")
}

// Each row has the spellings of one word. The kinds are abbreviated as the US Postal Service does.
const kind_spellings: List<Text> = [
  "Street St", "Avenue Ave Av", "Road Rd", "Boulevard Blvd", "Drive Dr", "Lane Ln", "Court Ct",
  "Place Pl", "Terrace Ter", "Circle Cir", "Parkway Pkwy", "Highway Hwy", "Expressway Expy",
  "Freeway Fwy", "Way",
]

const name_spellings: List<Text> = [
  "North N", "South S", "East E", "West W", "Northeast NE", "Northwest NW", "Southeast SE",
  "Southwest SW", "Saint St", "Mount Mt", "Fort Ft", "First 1st", "Second 2nd", "Third 3rd",
  "Fourth 4th", "Fifth 5th", "Sixth 6th", "Seventh 7th", "Eighth 8th", "Ninth 9th", "Tenth 10th",
]

// Each spelling, with the number of its row.
fn numbered(rows: [Text]) -> List<(Int, Text)> {
  var spellings = List<(Int, Text)>()
  for index, row in rows {
    for word in row.words() { spellings.push((index, word)) }
  }

  spellings
}

test "each kind of street agrees with its abbreviations, and with no other kind" {
  for (row, word) in numbered(kind_spellings) {
    expect agree("Oak {word}", "Oak")
    for (other_row, other) in numbered(kind_spellings) {
      expect agree("Oak {word}", "Oak {other}") == (row == other_row)
    }
  }
}

test "each word in a name agrees with its abbreviation, and with no other word" {
  for (row, word) in numbered(name_spellings) {
    expect not agree("{word} Oak Rd", "Oak Rd")
    for (other_row, other) in numbered(name_spellings) {
      expect agree("{word} Oak Rd", "{other} Oak Rd") == (row == other_row)
    }
  }
}

test "no abbreviation is left out of these tests" {
  tested = Set.of(numbered(kind_spellings + name_spellings).map(((_, word)) => word.lower_ascii()))
  for word in kinds.keys() + other_words.keys() { expect tested.has(word) }
}

test "a street or its kind may be left out" {
  expect agree("Main", "Main St") and agree("Main St", "Main")
  expect agree("K NW", "K St NW")
  expect agree("", "Main St") and agree("Main St", "")
}

test "different streets don't agree" {
  expect not agree("Main St", "Maine St")
  expect not agree("5th St", "5th Ave")
  expect not agree("Avenue A", "Avenue B")
  expect not agree("East Park Dr", "West Park Dr")
  expect not agree("Тверская улица", "Ямская улица")
}

test "the fuller name is kept" {
  expect fuller(Street.read("Main"), Street.read("Main St")) == Street.read("Main St")
  expect fuller(Street.read("Main St"), Street.read("Main")) == Street.read("Main St")
  expect fuller(none, Street.read("Main")) == Street.read("Main")
  expect fuller(Street.read("Main"), none) == Street.read("Main")
}

test "any text agrees with itself" (text: Text) { expect agree(text, text) }
