// Directions of travel, and which side of a road they put a report on.

pub table Direction | short_name: Str | degrees: Int {
  north             | "n"             | 0
  northeast         | "ne"            | 45
  east              | "e"             | 90
  southeast         | "se"            | 135
  south             | "s"             | 180
  southwest         | "sw"            | 225
  west              | "w"             | 270
  northwest         | "nw"            | 315
}

// Reads "N", "NB", "north" or "northbound", and the like, in any case.
pub fn Direction.read(text: Str) -> Direction? {
  word = text.lower_ascii().replace(" ", "").replace("-", "")
  for direction in Direction.all {
    if word.trim_suffix("b") == direction.short_name { return direction }
    if word.trim_suffix("bound") == direction.name { return direction }
  }

  none
}

pub data Side { direction: Direction, is_divided: Bool }

// A right angle counts too, since on a road that runs from northwest to southeast, "north" and
// "east" are its two sides. One report's word that the road is divided is enough.
pub fn Side.is_across_from(self, other: Side) -> Bool {
  turn = (@direction.degrees - other.direction.degrees).abs()
  (@is_divided or other.is_divided) and 90 <= turn <= 270
}
