import ./beats { Beat }
import ./clips { Clip, all_moves }
import ./fixtures { clip, left, plain_ways, right, shuttle }

fn shot_of(
  moves: [Move],
  holdable: [Int],
  cues: [(Int, Goal)],
  first_frame: RouteFrames = 1,
) -> Shot {
  Shot {
    start: right(1),
    first_frame,
    moves,
    holdable,
    cues: Map.of(cues, ((frame, goal)) => (RouteFrames(frame), goal)),
  }
}

fn found(shot: Shot, variation: u64 = 0) -> Trail {
  :found(route) = shot.search(variation: variation) else panic("there's no route")
  route
}

test "a route holds before its last clip, and only where it may" {
  expect found(shot_of(shuttle, [1, 2], [(7, :either_way(2))])).key_frames() == [1, 7]
  expect shot_of(shuttle, [2], [(7, :either_way(2))]).search() == :blocked(7)
  expect found(shot_of(shuttle, [2], [(10, :either_way(1))])).key_frames() == [1, 5, 10]
}

test "a route can hold for longer than she can type, or play the shortest clips all through" {
  once = all_moves([clip(1, right(1), right(2), 2)])
  expect found(shot_of(once, [1], [(1440, :anywhere)])).hold_at(0) == 1438
  blink = all_moves([clip(1, right(1), right(1), 2)])
  expect found(shot_of(blink, [1], [(1440, :anywhere)])).moves.size == 1439
}

test "a route holds early if that saves holding longer later" {
  // Turning fits the first cue exactly, but leaves her facing the way whose next clip is short.
  moves = all_moves([
    clip(1, right(1), left(2), 4),
    clip(2, right(1), right(2), 3),
    clip(3, left(2), left(3), 2),
    clip(4, right(2), right(3), 7),
  ])
  route = found(shot_of(moves, [1, 2], [(4, :either_way(2)), (10, :either_way(3))]))
  expect route.moves.map(move => move.clip.id) == [2, 4] and route.held_frames() == 1
}

test "the variations come to every route that holds the least" {
  shot = shot_of(shuttle, [1, 2], [(13, :either_way(2))])
  routes = List.filled_by(40, seed => found(shot, variation: u64(seed)).key_frames())
  expect Set.of(routes).size == 3 and routes.all(frames => frames.size == 4)
}

// Tries every route from the clips' own fields, and shares no code with the search.
fn plain_fewest(drawn: [Clip], holdable: [Int], wanted: [Beat], at: Stance, frame: Int) -> Int? {
  next = wanted.first() else return 0
  var totals = List<Int>()
  if holdable.has(at.pose) and frame + 1 < next.frame {
    if plain_fewest(drawn, holdable, wanted, at, frame + 1) is some(rest) { totals.push(rest + 1) }
  }

  for one in drawn {
    for (from, to) in plain_ways(one) {
      ended = frame + one.frames - 1
      is_hit =
        ended == next.frame and to.pose == next.pose and to.facing == (next.facing else to.facing)
      if from != at or not (is_hit or ended < next.frame) { continue }
      if plain_fewest(drawn, holdable, wanted[Int(is_hit)..], to, ended) is some(rest) {
        totals.push(rest)
      }
    }
  }

  totals.min()
}

// Whether it has a route. The beats lie within 16 frames, so that every route can be tried.
fn agrees_with_trying_everything(seed: Int) -> Bool {
  var dice = random.new(seed)
  stances = fixtures.stances_of([1, 2, 3])
  drawn = List.filled_by(5, id => Clip {
    ..clip(
      id,
      if id == 0 { right(1) } else { stances[dice.below(6)] },
      stances[dice.below(6)],
      3 + dice.below(3),
    ),
    can_reverse: dice.below(2) == 0,
    can_mirror: dice.below(2) == 0,
  })

  holdable = [1, 2, 3].filter(_ => dice.below(3) > 0)
  first_frame = 1424 - dice.below(2) * 1420
  var wanted = List<Beat>(), frame = first_frame
  for _ in 0..1 + dice.below(3) {
    frame = min(frame + 2 + dice.below(7), first_frame + 16)
    facing = [none, none, some(Facing.right), some(Facing.left)][dice.below(4)]
    if wanted.last()?.frame != frame {
      wanted.push(Beat { frame, pose: 1 + dice.below(3), facing })
    }
  }

  // This cue has gone by, so it's ignored.
  cues = wanted.map(beat => (Int(beat.frame), beat.goal())) + [(first_frame, Goal.either_way(9))]
  shot = shot_of(all_moves(drawn), holdable, cues, first_frame: first_frame)
  fewest = List.filled_by(
    wanted.size,
    i => plain_fewest(drawn, holdable, wanted[..i + 1], right(1), first_frame),
  )
  stuck = fewest.find(none) else {
    route = found(shot, variation: u64(seed))
    expect route.held_frames() == fewest[wanted.size - 1]
    expect wanted.all(
      beat => Beat { ..beat, frame: beat.frame - first_frame + 1 }.status(route) == :hit
    )
    return true
  }

  beat = wanted[stuck]
  expect shot.search() == :blocked(beat.frame)
  (earlier, later) = shot.nearest_frames(beat.frame)
  low = wanted.get(stuck - 1)?.frame else first_frame
  high = wanted.get(stuck + 1)?.frame else first_frame + 17
  workable = List.filled_by(high - low - 1, i => low + 1 + i).filter(other => {
    moved = wanted[..stuck] + [Beat { ..beat, frame: other }]
    plain_fewest(drawn, holdable, moved, right(1), first_frame) is not none
  })

  expect earlier == workable.last_where(other => other < beat.frame)
  if workable.first_where(other => other > beat.frame) is some(soonest) {
    expect later == soonest
  } else {
    expect later is none or (stuck == wanted.size - 1 and (later else 0) >= high)
  }

  false
}

test "the search agrees with trying every route" {
  set_time_limit(2m)
  routes = List.filled_by(600, seed => agrees_with_trying_everything(seed)).count(it => it)
  expect 100 < routes < 500
}
