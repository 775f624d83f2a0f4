import ./clips { Clip, all_moves }
import ./fixtures { clip, left, right }

fn frames_to_each(drawn: [Clip], start: Stance) -> Map<Stance, Int> {
  Map.of(quickest_trails(all_moves(drawn), start).values(), trail => (trail.end(), trail.frames()))
}

test "two short clips beat one long one, whatever their order" {
  drawn = [
    clip(1, right(2), right(3), 3),
    clip(2, right(1), right(3), 7),
    clip(3, right(1), right(2), 4),
  ]
  found = frames_to_each(drawn, right(1))
  expect found.size == 3 and found[right(1)] == 1 and found[right(2)] == 4 and found[right(3)] == 6
}

test "a clip isn't followed backward or from the other side" {
  drawn = [clip(1, right(1), right(2), 4)]
  expect frames_to_each(drawn, right(2)).keys() == [right(2)]
  expect frames_to_each(drawn, left(1)).keys() == [left(1)]
}

test "a turn opens up the mirrored clips" {
  drawn = [
    Clip { ..clip(1, right(1), right(2), 4), can_mirror: true },
    clip(2, right(1), left(1), 3),
  ]
  expect frames_to_each(drawn, right(1))[left(2)] == 6
}
