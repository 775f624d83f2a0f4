// Works out which new clips would be worth drawing.
import ./clips { Clip, Move, Stance }
import ./connections {
  Connections, Side, are_connected, is_new_pair, is_new_target, leads_nowhere, leads_to_pose,
}
import ./sketchbook { Pose }
import ./walks

part proofs/advice

// A clip that could be drawn, and how many more pairs of drawings it would connect.
pub data Idea { from: Stance, to: Stance, new_pairs: Int }

// The clips that would connect the most pairs, with the best first. Where several have the same
// drawings leading to them and on from them, only the easiest to draw is offered.
pub fn best_ideas(known: Connections, poses: Map<Int, Pose>, count: Size) -> List<Idea> {
  claim every idea in result { is_true(known, idea) }
  claim result.size <= count and every later in 0..result.size {
    every earlier in 0..later { result[earlier].new_pairs >= result[later].new_pairs }
  }

  // No clip is offered twice, which would crowd out the next best.
  claim result.all_distinct(idea => (idea.from, idea.to))

  // No better clip is passed over.
  claim every from in known.stances {
    every to in known.stances { leave_out_fairly(known, result, count, from, to) }
  }

  // She's told that there's nothing to draw only when every drawing leads to every other.
  claim if count > 0 and result.is_empty() {
    every from in known.poses {
      every to in known.poses { are_connected(known.moves, from, to) }
    }
  }

  starts = grouped(known, :sources)
  ends = grouped(known, :targets)
  var ranked = candidates(known, starts, ends)
  ranked.sort_by(candidate => -candidate.new_pairs)
  ideas = first_ideas(known, poses, starts, ends, ranked, count)

  prove every from in known.stances {
    every to in known.stances { leave_out_fairly(known, ideas, count, from, to) }
  } by {
    is_offered_or_outranked(known, starts, ends, ranked, ideas, count, from, to)
  }

  prove every from in known.poses {
    every to in known.poses {
      are_connected(known.moves, from, to) or count == 0 or ideas.size > 0
    }
  } by {
    if not are_connected(known.moves, from, to) { direct_clip_gains(known, from, to) }
  }

  ideas
}

pub spec fn is_true(known: Connections, idea: Idea) -> Bool {
  known.poses.has(idea.from.pose)
    and known.poses.has(idea.to.pose)
    and idea.new_pairs == known.gain(idea.from, idea.to)
    and idea.new_pairs > 0
}

// A clip is left out only if it connects nothing, if one that's offered connects the very same
// pairs, or if the list is full of ones that are as good.
pub spec fn leave_out_fairly(
  known: Connections,
  ideas: [Idea],
  count: Int,
  from: Stance,
  to: Stance,
) -> Bool {
  gain = known.gain(from, to)
  gain == 0
    or ideas.any(idea => idea.new_pairs == gain and has_effect_of(known, idea, from, to))
    or ideas.size == count and ideas.all(idea => idea.new_pairs >= gain)
}

spec fn has_effect_of(known: Connections, idea: Idea, from: Stance, to: Stance) -> Bool {
  opaque

  every source in known.poses {
    every target in known.poses {
      is_new_pair(known.moves, idea.from, idea.to, source, target)
        == is_new_pair(known.moves, from, to, source, target)
    }
  }
}

// Stances that have the same `drawings` on one side can stand in for each other, so only one of
// each group has to be tried.
data Group { drawings: List<Int>, stances: List<Stance> }

fn grouped(known: Connections, side: Side) -> List<Group> {
  claim are_groups(known, side, result) and result.all_distinct(group => group.drawings)

  var groups = Map<List<Int>, Group>()
  for at, stance in known.stances {
    invariant every drawings, group in groups {
      group.drawings == drawings and is_group(known, side, group)
    }

    invariant every done in known.stances[..at] {
      any drawings, _ in groups { drawings == known.drawings_on(side, done) }
    }

    drawings = known.drawings(side, stance)
    groups.get_or_insert(drawings, Group { drawings, stances: [] }).stances.push(stance)
  }

  groups.values()
}

// A clip from any stance in one group to any in another. The groups are given by their positions.
data Candidate { start_at: Size, end_at: Size, new_pairs: Int }

fn candidates(known: Connections, starts: [Group], ends: [Group]) -> List<Candidate> {
  proved require are_groups(known, :sources, starts) and are_groups(known, :targets, ends)
  claim are_candidates(known, starts, ends, result, (_, _) => true)
  claim result.all_distinct(one => (one.start_at, one.end_at))

  var found = List<Candidate>()
  for end_at, end in ends {
    invariant every one in found { one.end_at < end_at }

    gains = gains_by_drawing(known, end.stances[0])
    for start_at, start in starts {
      invariant are_candidates(
        known,
        starts,
        ends,
        found,
        (i, j) => j < end_at or j == end_at and i < start_at,
      )

      new_pairs = total_gain(known, start, end, gains)
      if new_pairs > 0 { found.push(Candidate { start_at, end_at, new_pairs }) }
    }
  }

  found
}

// How many more drawings each one would lead to, if it led to this stance.
fn gains_by_drawing(known: Connections, end: Stance) -> Map<Int, Int> {
  proved require known.poses.has(end.pose)
  claim every pose in known.poses { result.get(pose) == gain_of_drawing(known, pose, end) }

  targets = known.drawings(:targets, end)
  prove every pose in known.poses {
    targets.count(target => not are_connected(known.moves, pose, target))
      == gain_of_drawing(known, pose, end)
  }

  var gains = Map<Int, Int>()
  for pose in known.poses { gains[pose] = known.count_apart(pose, targets) }

  gains
}

fn total_gain(known: Connections, start: Group, end: Group, gains: Map<Int, Int>) -> Int {
  proved require is_group(known, :sources, start) and is_group(known, :targets, end)
  proved require every pose in known.poses {
    gains.get(pose) == gain_of_drawing(known, pose, end.stances[0])
  }

  claim result == gain_between(known, start, end) and result >= 0

  proof gain_by_sources(known, start.stances[0], end.stances[0])

  var total = 0
  for at, source in start.drawings {
    invariant total >= 0
      and total == start.drawings[..at].sum(done => gain_of_drawing(known, done, end.stances[0]))

    total += gains[source]
  }

  total
}

fn first_ideas(
  known: Connections,
  poses: Map<Int, Pose>,
  starts: [Group],
  ends: [Group],
  ranked: [Candidate],
  count: Size,
) -> List<Idea> {
  proved require are_groups(known, :sources, starts) and are_groups(known, :targets, ends)
  proved require are_candidates(known, starts, ends, ranked, (_, _) => true)
  claim result.size == min(count, ranked.size)
  claim every i, idea in result {
    is_true(known, idea) and is_from(idea, ranked[i], starts, ends)
  }

  var ideas = List<Idea>()
  for at in 0..min(count, ranked.size) {
    invariant ideas.size == at

    (start, end) = (starts[ranked[at].start_at], ends[ranked[at].end_at])
    idea = easiest(start.stances, end.stances, ranked[at].new_pairs, poses)
    proof stand_in(known, idea, start.stances[0], end.stances[0])
    ideas.push(idea)
  }

  ideas
}

fn easiest(starts: [Stance], ends: [Stance], new_pairs: Int, poses: Map<Int, Pose>) -> Idea {
  claim starts.has(result.from) and ends.has(result.to) and result.new_pairs == new_pairs

  starts
      .flat_map(from => ends.map(to => Idea { from, to, new_pairs }))
      .min_by(idea => effort(idea.from, idea.to, poses))
    else panic("no group is empty")
}

// A clip is easier to draw if it doesn't turn round, and then if its poses look alike.
fn effort(from: Stance, to: Stance, poses: Map<Int, Pose>) -> (Bool, Int) {
  (from.facing != to.facing, poses[from.pose].figure.distance_to(poses[to.pose].figure))
}

// Where a new clip out of a dead end could go, and how many other drawings it would put in reach.
pub data Rescue { to: Stance, opens: Int }

// How many other drawings would be in reach of a dead end, given a clip from there to this stance.
// If she can then get to the dead end's other facing, she can play the clip mirrored too.
pub spec fn opened(known: Connections, stuck: Stance, to: Stance) -> Int {
  if walks.leads_to(known.moves, stuck, stuck.mirrored())
      or walks.leads_to(known.moves, to, stuck.mirrored()) {
    known.poses.count(other => other != stuck.pose and are_connected(known.moves, to.pose, other))
  } else {
    known.poses.count(other => other != stuck.pose and leads_to_pose(known.moves, to, other))
  }
}

// That's what really happens when the clip is added and the drawings in reach are counted.
pub proof fn opening_is_real(known: Connections, way_out: Clip, more: [Move]) {
  spec stuck = way_out.from

  require leads_nowhere(known.moves, stuck) and walks.adds_suggestion(more, known.moves, way_out)

  claim opened(known, stuck, way_out.to)
    == known.poses.count(other => other != stuck.pose and leads_to_pose(more, stuck, other))

  walks.leads_to_itself(known.moves, stuck)
  prove every to: Stance {
    walks.leads_to(more, stuck, to) == walks.leads_with_clip(known.moves, way_out, stuck, to)
  } by {
    walks.one_more_clip(more, known.moves, way_out, stuck, to)
  }
}

// The ways out that open up the most drawings, with the best first and one for each drawing.
// Turning round on the spot is one of them, if there are clips for the other facing.
pub fn rescues(
  known: Connections,
  poses: Map<Int, Pose>,
  stuck: Stance,
  count: Size,
) -> List<Rescue> {
  claim every rescue in result { is_way_out(known, stuck, rescue) }
  claim result.size <= count
    and result.all_distinct(rescue => rescue.to.pose)
    and are_best_first(result)

  // No better one is passed over.
  claim every to in known.stances {
    opens = opened(known, stuck, to)
    opens == 0 or leave_no_room_for(result, count, to, opens)
  }

  // She's never left without a way out while there's another drawing to go to.
  claim if count > 0 and known.poses.any(pose => pose != stuck.pose) { result.size > 0 }

  var options = ways_out(known, stuck)
  options.sort_by(option => (-option.opens, effort(stuck, option.to, poses)))
  best_for_each_drawing(options, count)
}

spec fn is_way_out(known: Connections, stuck: Stance, rescue: Rescue) -> Bool {
  known.poses.has(rescue.to.pose)
    and rescue.opens == opened(known, stuck, rescue.to)
    and rescue.opens > 0
}

spec fn are_best_first(rescues: [Rescue]) -> Bool {
  every later in 0..rescues.size {
    every earlier in 0..later { rescues[earlier].opens >= rescues[later].opens }
  }
}

// Whether one that's as good goes to the same drawing, or the list is full of ones that are as
// good.
spec fn leave_no_room_for(chosen: [Rescue], count: Int, to: Stance, opens: Int) -> Bool {
  chosen.any(rescue => rescue.to.pose == to.pose and rescue.opens >= opens)
    or chosen.size == count and chosen.all(rescue => rescue.opens >= opens)
}

fn ways_out(known: Connections, stuck: Stance) -> List<Rescue> {
  claim every rescue in result { is_way_out(known, stuck, rescue) }
  claim every to in known.stances {
    opened(known, stuck, to) == 0 or any rescue in result { rescue.to == to }
  }

  claim if known.poses.any(pose => pose != stuck.pose) { result.size > 0 }

  if known.poses.first_where(pose => pose != stuck.pose) is some(pose) {
    proof walks.leads_to_itself(known.moves, Stance { pose, facing: :right })
    prove opened(known, stuck, Stance { pose, facing: :right }) > 0
  }

  var options = List<Rescue>()
  for to in known.stances {
    opens = count_opened(known, stuck, to)
    if opens > 0 { options.push(Rescue { to, opens }) }
  }

  options
}

fn count_opened(known: Connections, stuck: Stance, to: Stance) -> Int {
  proved require known.poses.has(to.pose)
  claim result == opened(known, stuck, to)

  if known.leads(stuck, stuck.mirrored()) or known.leads(to, stuck.mirrored()) {
    known.onward_besides(to.pose, stuck.pose)
  } else {
    known.targets_besides(to, stuck.pose)
  }
}

fn best_for_each_drawing(options: [Rescue], count: Size) -> List<Rescue> {
  proved require are_best_first(options)
  claim are_best_of(result, options, count)

  var best = List<Rescue>()
  for option in options {
    if best.size < count and not best.any(other => other.to.pose == option.to.pose) {
      best.push(option)
    }
  }

  best
}

spec fn are_best_of(best: [Rescue], options: [Rescue], count: Int) -> Bool {
  best.size <= count
    and best.all(rescue => options.has(rescue))
    and best.all_distinct(rescue => rescue.to.pose)
    and are_best_first(best)
    and options.all(option => leave_no_room_for(best, count, option.to, option.opens))
}
