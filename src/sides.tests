fn divided(direction: Direction) -> Side { Side { direction, is_divided: true } }
fn undivided(direction: Direction) -> Side { Side { direction, is_divided: false } }

expect Direction.read(each("N", "nb", "North", "NORTHBOUND", "north bound")) == :north
expect Direction.read(each("SW", "swb", "south-west", "Southwestbound")) == :southwest
expect Direction.read(each("", "b", "bound", "up", "nbound", "NNE", "90")) is none

test "each compass point is read in all four spellings" {
  (short, long, direction) = each(
    ("N", "north", Direction.north),
    ("NE", "northeast", :northeast),
    ("E", "east", :east),
    ("SE", "southeast", :southeast),
    ("S", "south", :south),
    ("SW", "southwest", :southwest),
    ("W", "west", :west),
    ("NW", "northwest", :northwest),
  )
  expect Direction.read(each("{short}", "{short}B", "{long}", "{long}bound")) == direction
}

test "on a divided road, only neighboring compass points are on the same side" {
  compass = ["N", "NE", "E", "SE", "S", "SW", "W", "NW"].filter_map(Direction.read)
  start = each(0..8)
  steps = each(0..8)
  is_across = divided(compass[start]).is_across_from(divided(compass[(start + steps) % 8]))
  expect is_across == not [7, 0, 1].has(steps)
}

test "opposite directions are together only if both say that the road is undivided" {
  expect not undivided(:north).is_across_from(undivided(:south))
  expect undivided(:north).is_across_from(divided(:south))
  expect divided(:north).is_across_from(undivided(:south))
}
