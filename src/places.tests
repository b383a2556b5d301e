import random
import ./geo { Point }

// Most places are fairly precise, and a few could be almost anywhere.
fn any_position(edit rng: random.Rng, spread: Int) -> Position {
  [x, y, z] = List.filled_by(3, _ => rng.below(2 * spread + 1) - spread) else panic("it has three")
  uncertainty = rng.below(if rng.below(20) == 0 { spread } else { spread / 6 })
  Position { point: Point { x, y, z }, uncertainty }
}

fn place_at(number: Int, x: Int, uncertainty: Int = 0) -> Place {
  Place { number, position: Position { point: Point { x, y: 0, z: 0 }, uncertainty } }
}

fn PlaceSet.depth(self) -> Int {
  1 + (@branches.map(branch => branch.places.depth()).max() else 0)
}

test "a search agrees with a plain list, as places come and go" (seed: u16) {
  var rng = random.new(seed), set = PlaceSet(), list = List<Place>()
  spread = [6, 100, 640_000_000][rng.below(3)]
  for number in 0..300 {
    center = any_position(edit rng, spread)
    margin = rng.below(spread / 2)
    expect set.near(center, margin).sorted_by(place => place.number) == list.filter(place => {
      Position { point, uncertainty } = place.position
      point.is_within(uncertainty + center.uncertainty + margin, center.point)
    })

    set.add(Place { number, position: center })
    list.push(Place { number, position: center })
    if rng.below(3) == 0 { set.remove(list.remove(rng.below(list.size))) }
  }
}

test "places that come in order, or share a point, don't make it deep" {
  spacing = each(0, 1)
  var set = PlaceSet()
  for number in 0..5000 { set.add(place_at(number, number * spacing)) }
  expect set.depth() <= 31
}

test "a place that's removed leaves nothing to slow a search" {
  places = List.filled_by(100, number => place_at(number, number))
  vague = place_at(100, 50, uncertainty: 900_000)
  var set = PlaceSet()
  for place in places + [vague] { set.add(place) }
  set.remove(vague)
  expect set.max_uncertainty() == 0
  for place in places { set.remove(place) }
  expect set.is_empty()
}

test "a number that's put again is only found at its new position" {
  var map = PlaceMap()
  for x in [0, 0, 50] { map.put(7, place_at(7, x).position) }
  center = place_at(0, 0).position
  expect map.places.near(center, 99) == [place_at(7, 50)]
  for _ in 0..2 { map.remove(7) }
  expect map.places.is_empty() and map.positions.is_empty()
}
