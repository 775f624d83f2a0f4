import ./clips { Clip, all_moves }
import ./fixtures {
  Sketch, clip, clips_of, connections_of, larger_sketchbook, left, plain_pairs, plain_reach,
  plain_walk, right, stances_of,
}

test "drawings aren't connected through a pose that's entered and left facing different ways" {
  known = connections_of([clip(1, right(1), right(2), 3), clip(2, left(2), left(3), 3)])
  expect known.connects(1, 2) and known.connects(2, 3) and not known.connects(1, 3)
  expect known.pair_count() == 2 and known.possible_pairs() == 12
  expect known.new_pairs(right(2), left(2)) == [(1, 3)]
}

test "a dead end is somewhere that a trail can get stuck" {
  known = connections_of([
    clip(1, right(1), right(2), 3),
    clip(2, left(2), left(3), 3),
    clip(3, left(3), right(3), 3),
  ])

  // Pose 1 is stuck facing left, but nothing leads there. Turning on the spot doesn't help pose 3.
  expect known.dead_ends() == [
    DeadEnd { stance: right(2), is_both_ways: false },
    DeadEnd { stance: right(3), is_both_ways: true },
    DeadEnd { stance: right(4), is_both_ways: true },
  ]
}

test "a stuck facing is listed if she can turn into it, and not if it only leads to itself" {
  (free, stuck) = each((right(1), left(1)), (left(1), right(1)))
  way_on = clip(1, free, right(2), 3)
  expect connections_of([way_on, clip(2, free, stuck, 3)]).dead_ends()[0]
    == DeadEnd { stance: stuck, is_both_ways: false }
  expect connections_of([way_on, clip(2, stuck, stuck, 3)])
      .dead_ends()
      .map(found => found.stance.pose)
    == [2, 3, 4]
}

test "the new pairs are those that adding the clip really connects" (
  sketches: List<Sketch>,
  extra: Sketch,
) {
  drawn = clips_of(sketches)
  added = Clip { ..clips_of([extra])[0], can_reverse: false, can_mirror: true }
  (before, after) = (plain_pairs(drawn), plain_pairs(drawn + [added]))
  known = connections_of(drawn)
  promised = known.new_pairs(added.from, added.to)
  expect known.pair_count() == before.size and promised.size == after.size - before.size
  expect promised.all(pair => after.has(pair) and not before.has(pair))
}

test "a larger sketchbook has the pairs and all the dead ends that a plain walk finds" (seed: u64) {
  (poses, drawn) = larger_sketchbook(seed)
  known = Connections(poses, all_moves(drawn))
  pairs = plain_pairs(drawn, poses: poses)
  expect known.pair_count() == pairs.size

  var expected = List<(Int, Bool)>()
  for pose in poses {
    expect poses.all(to => known.connects(pose, to) == (to == pose or pairs.has((pose, to))))
    stuck = [right(pose), left(pose)].filter(stance => plain_reach(drawn, stance).size == 1)
    is_entered = stuck.any(stance => {
      stances_of(poses).any(from => from != stance and plain_walk(drawn, from).has(stance))
    })

    if stuck.size == 2 or is_entered { expected.push((pose, stuck.size == 2)) }
  }

  expect known.dead_ends().map(found => (found.stance.pose, found.is_both_ways)) == expected
}
