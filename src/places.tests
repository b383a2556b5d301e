import random
import ./geo { Point }
import ./samples { position_at }

// Most places are fairly precise, and a few are as vague as a large maximum radius allows.
fn any_position(edit rng: random.Rng, spread: Int) -> Position {
  [x, y, z] = List.filled_by(3, _ => rng.below(2 * spread + 1) - spread) else panic("it has three")
  uncertainty = rng.below(if rng.below(20) == 0 { spread } else { spread / 6 })
  Position { point: Point { x, y, z }, uncertainty }
}

fn PlaceSet.depth(self) -> Int {
  1 + (@branches.map(branch => branch.places.depth()).max() else 0)
}

test "a search agrees with a plain list, as places come and go" (seed: u16) {
  var rng = random.new(seed), map = PlaceMap(), list = List<Place>()
  spread = [6, 100, 640_000_000][rng.below(3)]
  for number in 0..300 {
    center = any_position(edit rng, spread)
    margin = rng.below(spread / 2)
    expected = list.filter(place => {
      Position { point, uncertainty } = place.position
      point.is_within(uncertainty + center.uncertainty + margin, center.point)
    })

    expect map.near(center, margin).sorted() == expected.map(place => place.number)
    map.put(number, center)
    list.push(Place { number, position: center })
    if rng.below(3) == 0 { map.remove(list.remove(rng.below(list.size)).number) }
  }
}

test "places that come in order, or share a point, don't make it deep" {
  spacing = each(0, 1)
  var map = PlaceMap()
  for number in 0..5000 {
    map.put(number, Position { point: Point { x: number * spacing, y: 0, z: 0 }, uncertainty: 0 })
  }

  expect map.tree.depth() <= 31
}

test "a place that's removed leaves nothing to slow a search" {
  var map = PlaceMap()
  for number in 0..100 { map.put(number, position_at(number, 0)) }
  map.put(100, position_at(50, 9000))
  map.remove(100)
  expect map.tree.max_uncertainty() == 0
  for number in 0..100 { map.remove(number) }
  expect map.tree.is_empty()
}

test "a number that's put again is only found at its new position" {
  var map = PlaceMap()
  for along in [0, 0, 50] { map.put(7, position_at(along, 0)) }
  expect map.near(position_at(0, 0), 9900) == [7] and map.near(position_at(50, 0), 0) == [7]
  expect map.near(position_at(0, 0), 4999).is_empty()
  for _ in 0..2 { map.remove(7) }
  expect map.tree.is_empty() and map.positions.is_empty()
}
