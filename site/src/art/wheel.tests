import ../rules/clips { all_moves }
import ../rules/fixtures { clip, left, right }

test "a drawing is shown once, by its quickest route, unless clips lead straight to it" {
  moves = all_moves([
    clip(1, right(1), right(2), 5),
    clip(2, right(1), left(2), 3),
    clip(3, right(2), right(3), 4),
    clip(4, left(2), left(3), 4),
    clip(5, right(3), right(1), 4),
    clip(6, right(4), right(1), 4),
  ])
  around = Surroundings(moves, right(1))
  expect around.next.map(route => route.end()) == [right(2), left(2)]
  expect around.farther.map(route => (route.end(), route.frames())) == [(left(3), 6)]
  expect around.has(3) and not around.has(4)

  wheel = Wheel(around, false)
  expect wheel.cards.map(card => card.id) == [(1, 0), (2, 0), (2, 1), (3, 0)]
  expect wheel.path_of(wheel.cards[3]) == [middle, wheel.cards[2].at, wheel.cards[3].at]
}

test "routes that don't fit on the rings are left over, and none is lost" {
  spokes = List.filled_by(15, i => clip(i, right(0), right(i + 1), 2))
  rims = List.filled_by(15, i => clip(20 + i, right(i + 1), right(i + 21), 2))
  around = Surroundings(all_moves(spokes + rims), right(0))
  for is_narrow in [false, true] {
    wheel = Wheel(around, is_narrow)
    shown = wheel.cards.map(card => card.route) + wheel.left_over
    expect wheel.cards.size == if is_narrow { 9 } else { 21 }
    expect shown.size == 31 and Set.of(shown.map(route => route.end())).size == 31
  }
}
