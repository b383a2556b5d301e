import random

fn any_point(edit rng: random.Rng, spread: Int) -> Point {
  [x, y, z] = List.filled_by(3, _ => rng.below(2 * spread + 1) - spread) else panic("it has three")
  Point { x, y, z }
}

fn PointSet.depth(self) -> Int {
  1 + (@branches.map(branch => branch.points.depth()).max() else 0)
}

fn PointSet.stored(self) -> Int { @own.size + @branches.sum(branch => branch.points.stored()) }

test "a search agrees with a plain list" (seed: u16) {
  var rng = random.new(seed)
  spread = [6, 100, 640_000_000][rng.below(3)]
  first = any_point(edit rng, spread)
  var set = PointSet(first), list: List<Point> = [first]
  for _ in 0..400 {
    place = any_point(edit rng, spread)
    radius = rng.below(spread / 2)
    expect set.has_within(radius, place) == list.any(point => place.is_within(radius, point))
    set.add(place)
    list.push(place)
  }
}

test "points that come in order don't make it deep, and each is stored once" {
  var set = PointSet(Point { x: 0, y: 0, z: 0 })
  for step in 0..10_000 { set.add(Point { x: step % 5000, y: 0, z: 0 }) }
  expect set.depth() <= 32 and set.stored() == 5000
}
