fn agree(a: Str, b: Str) -> Bool { could_be_same(Street.read(a), Street.read(b)) }

expect Street.read("N. Main Street") == Street { name: "nmain", kind: "st" }
expect Street.read("St Charles") == Street { name: "stcharles", kind: none }
expect Street.read(each("", "  ", " - ?")) is none

test "spelling doesn't tell streets apart" {
  expect agree("Main Street", each("main st", " MAIN  ST. ", "Main\u{a0}St", "Main\tSt"))
  expect agree("Saint Charles Avenue", "St. Charles Av")
  expect agree("West Fifth Street", "W 5th St")
  expect agree("O'Neil Road", "ONeil Rd")
  expect agree("César Chávez Blvd", "Cesar Chavez Boulevard")
  expect agree("Avenue A", "Ave A")
  expect agree("K Street Northwest", "K St N.W.")
}

test "a street or its kind may be left out" {
  expect agree("Main", "Main St") and agree("Main St", "Main")
  expect agree("K NW", "K St NW")
  expect agree("", "Main St") and agree("Main St", "")
}

test "different streets don't agree" {
  expect not agree("Main St", "Maine St")
  expect not agree("5th St", "5th Ave")
  expect not agree("Avenue A", "Avenue B")
  expect not agree("East Park Dr", "West Park Dr")
  expect not agree("Тверская улица", "Ямская улица")
}

test "the fuller name is kept" {
  expect fuller(Street.read("Main"), Street.read("Main St")) == Street.read("Main St")
  expect fuller(Street.read("Main St"), Street.read("Main")) == Street.read("Main St")
  expect fuller(none, Street.read("Main")) == Street.read("Main")
  expect fuller(Street.read("Main"), none) == Street.read("Main")
}

test "any text agrees with itself" (text: Text) { expect agree(text, text) }
