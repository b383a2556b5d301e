// Finds the cases near a point without looking at the rest of the city.
import ./geo { Length, Point }

// The cells are cubes just wide enough that a search touches at most two along each axis.
type Cell = (Int, Int, Int)

pub type Grid { pub readonly radius: Length, cells: Map<Cell, List<Int>> = Map() }

pub fn Grid.new(radius: Length) -> Grid { Grid { radius } }

pub fn Grid.add(edit self, number: Int, point: Point) {
  @cells.get_or_insert(cell_of(point, @radius), []).push(number)
}

pub fn Grid.remove(edit self, number: Int, point: Point) {
  cell = cell_of(point, @radius)
  @cells[cell].retain(other => other != number)
  if @cells[cell].is_empty() { @cells.swap_remove(cell) }
}

// Returns every number within the radius of the point, and maybe some that are farther.
pub fn Grid.near(self, point: Point) -> List<Int> {
  var found = List<Int>()
  for x in slot(point.x - @radius, @radius)..=slot(point.x + @radius, @radius) {
    for y in slot(point.y - @radius, @radius)..=slot(point.y + @radius, @radius) {
      for z in slot(point.z - @radius, @radius)..=slot(point.z + @radius, @radius) {
        if @cells.get((x, y, z)) is some(numbers) { found.extend(numbers) }
      }
    }
  }

  found
}

fn cell_of(point: Point, radius: Length) -> Cell {
  (slot(point.x, radius), slot(point.y, radius), slot(point.z, radius))
}

fn slot(coordinate: Int, radius: Length) -> Int { coordinate.floor_div(2 * radius + 1) }

test "a search finds what's within the radius, in any direction" {
  var grid = Grid(2)
  center = Point { x: each(-3..3), y: 4, z: 0 }
  grid.add(7, center)
  point = Point { x: center.x + each(-2, 0, 2), y: 4 + each(-2, 0, 2), z: each(-2, 0, 2) }
  expect grid.near(point) == [7]
  expect grid.near(Point { ..point, y: 20 }).is_empty()
}

test "a cell goes with its last number" {
  var grid = Grid(0)
  point = Point { x: 1, y: 2, z: 3 }
  for number in [1, 2] { grid.add(number, point) }
  grid.remove(1, point)
  expect grid.near(point) == [2]
  grid.remove(2, point)
  expect grid.cells.is_empty()
}
