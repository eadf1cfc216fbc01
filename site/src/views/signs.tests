fn at(x: Int, y: Int) -> Point { Point { x, y } }

test "letters that are clear of each other stay where they are" {
  wanted = [at(100, 100), at(184, 100), at(100, 180)]
  expect spread(wanted) == wanted and spread([]).is_empty()
}

test "letters that collide stand side by side, and take in a neighbor that they push" {
  expect spread([at(504, 100), at(496, 110)]) == [at(542, 100), at(458, 110)]
  expect spread([at(500, 100), at(500, 100), at(590, 100)])
    == [at(446, 100), at(530, 100), at(614, 100)]
}

type Pile = List<(u8, u8)> where it.size <= 8

test "however the boxes are piled, no two letters touch" (pile: Pile) {
  places = spread(pile.map(((x, y)) => at(x, y)))
  expect places.map(place => place.y) == pile.map(((_, y)) => Int(y))
  for index, place in places {
    for other in places[..index] {
      expect (place.x - other.x).abs() >= 84 or (place.y - other.y).abs() >= 80
    }
  }
}
