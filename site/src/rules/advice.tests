import ../art/figure { Figure }
import ./clips { Clip, all_moves }
import ./fixtures {
  Sketch, clip, clips_of, connections_of, four_poses, larger_sketchbook, left, plain_pairs,
  plain_reach, right, stances_of, suggested,
}

// Poses with close ids look alike.
fn named(ids: [Int]) -> Map<Int, Pose> {
  Map.of(ids, id => (id, Pose { id, name: "", figure: Figure { bends: [id; 10] } }))
}

const poses = named(four_poses)

fn gain(drawn: [Clip], from: Stance, to: Stance) -> Int {
  plain_pairs(drawn + [suggested(from, to)]).size - plain_pairs(drawn).size
}

test "closing a chain into a ring connects the most" {
  chain = [1, 2, 3].map(id => clip(id, right(id), right(id + 1), 3))
  expect best_ideas(connections_of(chain), poses, 1)
    == [Idea { from: right(4), to: right(1), new_pairs: 6 }]
}

test "of clips with the same effect, the one between the most alike poses is offered" {
  pairs = [1, 3].map(id => Clip {
    ..clip(id, right(id), right(id + 1), 3),
    can_reverse: true,
    can_mirror: true,
  })

  expect Set.of(best_ideas(connections_of(pairs), poses, 3)) == Set.of([
    Idea { from: right(2), to: right(3), new_pairs: 4 },
    Idea { from: right(3), to: right(2), new_pairs: 4 },
  ])
}

test "no clip connects more than the best idea, and each idea's count is true" (
  sketches: List<Sketch>,
) {
  drawn = clips_of(sketches)
  known = connections_of(drawn)
  ideas = best_ideas(known, poses, 3)
  most = known.stances.flat_map(from => known.stances.map(to => gain(drawn, from, to))).max()
  expect (ideas.first()?.new_pairs else 0) == most
  expect ideas.all(idea => idea.new_pairs == gain(drawn, idea.from, idea.to))
}

test "in a larger sketchbook too, the first idea is the best, and each connects what it promises" (
  seed: u64,
) {
  set_time_limit(2m)
  (ids, drawn) = larger_sketchbook(seed)
  known = Connections(ids, all_moves(drawn))
  before = plain_pairs(drawn, poses: ids)
  ideas = best_ideas(known, named(ids), 3)
  expect ideas.is_empty() == (before.size == ids.size * (ids.size - 1))
  for idea in ideas {
    added = plain_pairs(drawn + [suggested(idea.from, idea.to)], poses: ids).difference(before)
    expect idea.new_pairs == added.size and Set.of(known.new_pairs(idea.from, idea.to)) == added
  }

  most = known.stances
    .flat_map(
      from => known.stances.map(to => plain_pairs(drawn + [suggested(from, to)], poses: ids).size)
    )
    .max()
  expect before.size + (ideas.first()?.new_pairs else 0) == most
}

// Lower is easier: turning round costs more than any difference between the poses.
fn plain_effort(from: Stance, to: Stance) -> Int {
  1000 * Int(from.facing != to.facing) + (from.pose - to.pose).abs()
}

// Adds every possible clip in turn, and notes the easiest way to get each set of new pairs.
fn expect_best_effects(ids: [Int], drawn: [Clip], count: Size) {
  before = plain_pairs(drawn, poses: ids)
  var effects = Map<(Stance, Stance), List<(Int, Int)>>(), easiest = Map<List<(Int, Int)>, Int>()
  for from in stances_of(ids) {
    for to in stances_of(ids) {
      after = plain_pairs(drawn + [suggested(from, to)], poses: ids)
      added = after.difference(before).keys().sorted()
      if added.is_empty() { continue }
      effects[(from, to)] = added
      edit least = easiest.get_or_insert(added, plain_effort(from, to))
      least = min(least, plain_effort(from, to))
    }
  }

  ideas = best_ideas(Connections(ids, all_moves(drawn)), named(ids), count)
  sizes = easiest.keys().map(added => Int(added.size)).sorted().reversed()
  expect ideas.map(idea => idea.new_pairs) == sizes[..min(count, sizes.size)]
  expect Set.of(ideas.map(idea => effects[(idea.from, idea.to)])).size == ideas.size
  for idea in ideas {
    added = effects[(idea.from, idea.to)]
    expect idea.new_pairs == added.size and plain_effort(idea.from, idea.to) == easiest[added]
  }
}

test "each effect is offered once, by its easiest clip, with the best first" (
  sketches: List<Sketch>,
) {
  expect_best_effects(four_poses, clips_of(sketches), 100)
}

test "in a larger sketchbook too, the three ideas have the three best effects" (seed: u64) {
  set_time_limit(2m)
  (ids, drawn) = larger_sketchbook(seed)
  expect_best_effects(ids, drawn, 3)
}

test "an idea faces the way that her clips do" {
  chain = [1, 2, 3].map(id => clip(id, left(id), left(id + 1), 3))
  expect best_ideas(connections_of(chain), poses, 1)
    == [Idea { from: left(4), to: left(1), new_pairs: 6 }]
}

test "a rescue opens up what it says, and no other clip opens more" (sketches: List<Sketch>) {
  drawn = clips_of(sketches)
  known = connections_of(drawn)
  for dead_end in known.dead_ends() {
    stuck = dead_end.stance
    expect plain_reach(drawn, stuck).size == 1
    opened =
      Map.of(known.stances, to => (to, plain_reach(drawn + [suggested(stuck, to)], stuck).size - 1))
    offered = rescues(known, poses, stuck, 3)
    expect offered.size == 3
      and offered.all(rescue => rescue.opens == opened[rescue.to] and rescue.opens > 0)
    expect offered[0].opens == opened.values().max()
  }
}

test "in a larger sketchbook, the rescues are the best way to each of the best drawings" (
  seed: u64,
) {
  (ids, drawn) = larger_sketchbook(seed)
  known = Connections(ids, all_moves(drawn))
  for dead_end in known.dead_ends() {
    stuck = dead_end.stance
    opened =
      Map.of(known.stances, to => (to, plain_reach(drawn + [suggested(stuck, to)], stuck).size - 1))
    best = ids.map(id => max(opened[right(id)], opened[left(id)])).sorted().reversed()
    offered = rescues(known, named(ids), stuck, 4)
    expect offered.map(rescue => rescue.opens) == best[..4]
    expect offered.all(rescue => rescue.opens == opened[rescue.to])
  }
}

test "turning round can be the best way out" {
  drawn = [
    clip(1, right(2), left(3), 2), clip(2, left(1), left(2), 2), clip(3, right(2), left(1), 2),
  ]
  expect rescues(connections_of(drawn), poses, left(2), 1) == [Rescue { to: right(2), opens: 2 }]
}

test "a rescue is played both ways if she can turn round before it" {
  drawn = [
    clip(1, right(1), left(1), 2), clip(2, right(2), right(3), 2), clip(3, left(2), left(4), 2),
  ]
  expect rescues(connections_of(drawn), poses, right(1), 1) == [Rescue { to: right(2), opens: 3 }]
  expect rescues(connections_of(drawn), poses, left(1), 1) == [Rescue { to: left(2), opens: 2 }]
}

test "one pose by itself gets no advice" {
  known = Connections([1], [])
  expect best_ideas(known, poses, 3).is_empty() and rescues(known, poses, left(1), 3).is_empty()
}
