import ./fixtures { clip, left, right }

fn ends(played: Clip) -> List<(Stance, Stance)> {
  all_moves([played]).map(move => (move.start(), move.end()))
}

const turn = clip(1, right(1), left(2), 5)

test "a clip that allows nothing plays only as drawn" {
  expect ends(turn) == [(right(1), left(2))]
  expect turn.played(is_reversed: true) is none and turn.played(is_mirrored: true) is none
}

test "reversing swaps the ends, and each keeps its facing" {
  expect ends(Clip { ..turn, can_reverse: true }) == [(right(1), left(2)), (left(2), right(1))]
}

test "mirroring flips the facing at both ends" {
  expect ends(Clip { ..turn, can_mirror: true }) == [(right(1), left(2)), (left(1), right(2))]
}

test "a clip that allows both plays in four ways" {
  expect ends(Clip { ..turn, can_reverse: true, can_mirror: true })
    == [(right(1), left(2)), (left(1), right(2)), (left(2), right(1)), (right(2), left(1))]
}
