// Finds the cases near a point without looking at the rest of the city.
import ./geo { Coordinate, Length, Point }
import ./rules { are_within }

// The cells are cubes just wide enough that a search touches at most two along each axis.
pub type Cell = (Int, Int, Int)

pub type Grid { pub readonly radius: Length, cells: Map<Cell, List<Int>> = Map() }

pub fn Grid.new(radius: Length) -> Grid { Grid { radius } }

pub spec fn Grid.cell_at(self, point: Point) -> Cell { cell_of(point, @radius) }

pub spec fn Grid.is_in(self, number: Int, cell: Cell) -> Bool {
  @cells.get(cell) is some(numbers) and numbers.has(number)
}

pub spec fn Grid.holds(self, number: Int, point: Point) -> Bool { @is_in(number, @cell_at(point)) }

pub fn Grid.add(edit self, number: Int, point: Point) {
  claim every other: Int {
    every cell: Cell {
      @is_in(other, cell)
        == ((old self).is_in(other, cell) or (other == number and cell == @cell_at(point)))
    }
  }

  @cells.get_or_insert(cell_of(point, @radius), []).push(number)
}

pub fn Grid.remove(edit self, number: Int, point: Point) {
  proved require @holds(number, point)
  claim every other: Int {
    every cell: Cell {
      @is_in(other, cell)
        == ((old self).is_in(other, cell) and not (other == number and cell == @cell_at(point)))
    }
  }

  cell = cell_of(point, @radius)
  @cells[cell].retain(other => other != number)
  if @cells[cell].is_empty() { @cells.swap_remove(cell) }
}

// Returns every number within the radius of the point, and maybe some that are farther.
pub fn Grid.near(self, point: Point) -> List<Int> {
  claim every number: Int {
    every place: Point {
      if @holds(number, place) and are_within(@radius, point, place) { result.has(number) }
    }
  }

  claim every number in result {
    any cell: Cell { @is_in(number, cell) }
  }

  cells_near(point, @radius).flat_map(cell => @cells.get(cell) else [])
}

fn cells_near(point: Point, radius: Length) -> List<Cell> {
  claim every place: Point {
    if are_within(radius, point, place) { result.has(cell_of(place, radius)) }
  }

  prove every place: Point {
    if are_within(radius, point, place) { are_in_a_cube(radius, point, place) }
  } by {
    // This is why each axis can be searched by itself.
    ball_is_in_cube(radius, point, place)
  }

  combinations(
    slots_near(point.x, radius),
    slots_near(point.y, radius),
    slots_near(point.z, radius),
  )
}

fn combinations(xs: [Int], ys: [Int], zs: [Int]) -> List<Cell> {
  claim every x in xs {
    every y in ys {
      every z in zs { result.has((x, y, z)) }
    }
  }

  xs.flat_map(x => ys.flat_map(y => zs.map(z => (x, y, z))))
}

spec fn are_in_a_cube(radius: Int, a: Point, b: Point) -> Bool {
  (a.x - b.x).abs() <= radius and (a.y - b.y).abs() <= radius and (a.z - b.z).abs() <= radius
}

proof fn ball_is_in_cube(radius: Length, a: Point, b: Point) {
  claim if are_within(radius, a, b) { are_in_a_cube(radius, a, b) }
}

fn slots_near(center: Coordinate, radius: Length) -> List<Int> {
  claim every other: Coordinate {
    if (center - other).abs() <= radius { result.has(slot(other, radius)) }
  }

  low = slot(center - radius, radius)
  high = slot(center + radius, radius)
  prove every other: Coordinate {
    if (center - other).abs() <= radius { low <= slot(other, radius) <= high }
  }

  if low == high { [low] } else { [low, high] }
}

fn cell_of(point: Point, radius: Length) -> Cell {
  (slot(point.x, radius), slot(point.y, radius), slot(point.z, radius))
}

fn slot(coordinate: Int, radius: Length) -> Int { coordinate.floor_div(2 * radius + 1) }

test "a search finds what's within the radius, in any direction" {
  var grid = Grid(2)
  center = Point { x: each(-3..3), y: 4, z: 0 }
  grid.add(7, center)
  point = Point { x: center.x + each(-2, 0, 2), y: 4 + each(-2, 0, 2), z: each(-2, 0, 2) }
  expect grid.near(point) == [7]
  expect grid.near(Point { ..point, y: 20 }).is_empty()
}

test "a cell goes with its last number" {
  var grid = Grid(0)
  point = Point { x: 1, y: 2, z: 3 }
  for number in [1, 2] { grid.add(number, point) }
  grid.remove(1, point)
  expect grid.near(point) == [2]
  grid.remove(2, point)
  expect grid.cells.is_empty()
}
