import ./samples { seen_at, usual_reach }

fn fits_after(earlier: [Sighting], next: Sighting) -> Bool {
  var hole = Hole(earlier[0])
  for sighting in earlier[1..] {
    expect hole.fits(sighting, usual_reach)
    hole.add(sighting)
  }

  hole.fits(next, usual_reach)
}

test "two sightings may be apart by their uncertainties and the tolerance" {
  expect fits_after([seen_at(0, 3)], seen_at(15, 7))
  expect not fits_after([seen_at(0, 3)], seen_at(16, 7))
}

test "no uncertainty reaches past the maximum radius" {
  expect fits_after([seen_at(0, 900)], seen_at(50, 900))
  expect not fits_after([seen_at(0, 900)], seen_at(51, 900))
}

test "a chain of sightings stops at the maximum radius" {
  chain = [seen_at(0, 14), seen_at(20, 13), seen_at(40, 12), seen_at(50, 11)]
  expect not fits_after(chain, seen_at(51, 10))
}

test "a precise sighting pins down a vague one" {
  expect fits_after([seen_at(0, 100)], seen_at(-20, 2))
  expect not fits_after([seen_at(0, 100), seen_at(20, 2)], seen_at(-20, 2))
  expect fits_after([seen_at(0, 100), seen_at(20, 2), seen_at(-20, 100)], seen_at(29, 2))
}

test "a sighting fits within the tolerance of any earlier one, but not past the maximum radius" {
  pulled_away = [seen_at(0, 100), seen_at(-48, 100), seen_at(-20, 100), seen_at(40, 0)]
  expect fits_after(pulled_away, seen_at(each(-50, -43, -25, -15, -5, 5)))
  expect not fits_after(pulled_away, seen_at(each(-51, -42, -26, -14, -6, 6)))
}

test "a sighting with no street doesn't join two streets" {
  expect fits_after([seen_at(0), seen_at(0, street: "Main")], seen_at(0, street: "Main St"))
  expect not fits_after([seen_at(0, street: "Main"), seen_at(0)], seen_at(0, street: "Oak"))
  expect not fits_after([seen_at(0), seen_at(0, street: "Main")], seen_at(0, street: "Oak"))
}

test "a sighting with no direction doesn't join two sides" {
  north = seen_at(0, going: :north)
  south = seen_at(0, going: :south)
  expect not fits_after([north, seen_at(0)], south)
  expect not fits_after([seen_at(0), north], south)
}

test "a chain of slight turns doesn't cross the road" {
  turns = [seen_at(0, going: :northeast), seen_at(0, going: :north)]
  expect not fits_after(turns, seen_at(0, going: :east))
}

test "both directions of an undivided road share a hole" {
  north = seen_at(0, going: :north, is_divided: false)
  expect fits_after([north], seen_at(0, going: :south, is_divided: false))
}

fn hole_of(sightings: [Sighting]) -> Hole {
  var hole = Hole(sightings[0])
  for sighting in sightings[1..] { hole.add(sighting) }
  hole
}

fn make_neighbors(ours: [Sighting], theirs: [Sighting]) -> Bool {
  answer = hole_of(ours).is_neighbor_of(hole_of(theirs), usual_reach)
  expect hole_of(theirs).is_neighbor_of(hole_of(ours), usual_reach) == answer
  answer
}

test "neighbors' most precise locations may be apart by their uncertainties and the radius" {
  pinned_down = [seen_at(30, 900), seen_at(0, 3)]
  expect make_neighbors(pinned_down, [seen_at(each(-60, 60), 7)])
  expect not make_neighbors(pinned_down, [seen_at(each(-61, 61), 7)])
}

test "between neighbors, each uncertainty counts as at most twice the radius" {
  expect make_neighbors([seen_at(0, 900)], [seen_at(250, 900)])
  expect not make_neighbors([seen_at(0, 900)], [each(seen_at(251, 900), seen_at(158, 7))])
}

test "any line across the road or on another street keeps two holes from being neighbors" {
  plain = seen_at(0, street: "Main St", going: :northeast)
  ours = [plain, seen_at(0, street: "N Main St", going: :north)]
  expect make_neighbors(ours, [plain, seen_at(0)])
  expect not make_neighbors(ours, [plain, seen_at(0, street: "S Main St")])
  expect not make_neighbors(ours, [plain, seen_at(0, going: :east)])
}
