// Works out which new clips would be worth drawing.
import ./clips { Clip, Move, Stance }
import ./connections { Connections, are_connected, is_new_pair, leads_nowhere, leads_to_pose }
import ./forecast { Forecast, is_effect }
import ./sketchbook { Pose }
import ./walks

part proofs/advice

// A clip that could be drawn, and how many more pairs of poses it would connect.
pub data Idea { from: Stance, to: Stance, new_pairs: Int }

// The clips that would connect the most pairs, with the best first. Where several would connect the
// very same pairs, only the easiest to draw is offered.
pub fn best_ideas(known: Connections, poses: Map<Int, Pose>, count: Size) -> List<Idea> {
  claim every idea in result { is_true(known, idea) }
  claim result.size <= count and are_in_order(result)

  // No two would connect the very same pairs, so none is offered twice to crowd out the next best.
  claim differ_in_effect(known, result)

  // No better clip is passed over.
  claim every from in known.stances {
    every to in known.stances { leave_out_fairly(known, result, count, from, to) }
  }

  // She's told that there's nothing to draw only when every pose leads to every other.
  claim if count > 0 and result.is_empty() {
    every from in known.poses {
      every to in known.poses { are_connected(known.moves, from, to) }
    }
  }

  ahead = Forecast(known)
  var ranked = candidates(known, ahead)
  ranked.sort_by(idea => (-idea.new_pairs, effort(idea.from, idea.to, poses)))
  ideas = first_of_each_effect(known, ahead, ranked, count)

  prove every from in known.stances {
    every to in known.stances { leave_out_fairly(known, ideas, count, from, to) }
  } by {
    is_offered_or_outranked(known, ranked, ideas, count, from, to)
  }

  prove every from in known.poses {
    every to in known.poses {
      are_connected(known.moves, from, to) or count == 0 or ideas.size > 0
    }
  } by {
    if not are_connected(known.moves, from, to) { direct_clip_gains(known, from, to) }
  }

  ideas
}

pub spec fn is_true(known: Connections, idea: Idea) -> Bool {
  known.poses.has(idea.from.pose)
    and known.poses.has(idea.to.pose)
    and idea.new_pairs == known.gain(idea.from, idea.to)
    and idea.new_pairs > 0
}

spec fn are_in_order(ideas: [Idea]) -> Bool {
  every later in 0..ideas.size {
    every earlier in 0..later { ideas[earlier].new_pairs >= ideas[later].new_pairs }
  }
}

// A clip is left out only if it connects nothing, if one that's offered connects the very same
// pairs, or if the list is full of ones that are as good.
pub spec fn leave_out_fairly(
  known: Connections,
  ideas: [Idea],
  count: Int,
  from: Stance,
  to: Stance,
) -> Bool {
  gain = known.gain(from, to)
  gain == 0
    or ideas.any(idea => idea.new_pairs == gain and has_effect_of(known, idea, from, to))
    or ideas.size == count and ideas.all(idea => idea.new_pairs >= gain)
}

spec fn has_effect_of(known: Connections, idea: Idea, from: Stance, to: Stance) -> Bool {
  opaque

  every source in known.poses {
    every target in known.poses {
      is_new_pair(known.moves, idea.from, idea.to, source, target)
        == is_new_pair(known.moves, from, to, source, target)
    }
  }
}

pub spec fn differ_in_effect(known: Connections, ideas: [Idea]) -> Bool {
  every later, idea in ideas {
    every earlier in 0..later { not has_effect_of(known, ideas[earlier], idea.from, idea.to) }
  }
}

// Every clip that would connect anything, or else its mirror image, which comes to the same.
fn candidates(known: Connections, ahead: Forecast) -> List<Idea> {
  proved require ahead.is_for(known)
  claim every idea in result { is_true(known, idea) }
  claim every pose in known.poses { has_all_from_pose(known, result, pose) }

  var found = List<Idea>()
  for pose in known.poses {
    found.append(ideas_from(known, ahead, usual_stance(known, pose)))
  }

  found
}

fn ideas_from(known: Connections, ahead: Forecast, from: Stance) -> List<Idea> {
  proved require ahead.is_for(known) and known.poses.has(from.pose)
  claim every idea in result { is_true(known, idea) }
  claim has_all_from(known, result, from)

  var found = List<Idea>()
  for to in known.stances {
    effect = ahead.effect(known, from, to)
    proof effect_adds_up(known, from, to, effect)
    new_pairs = effect.sum(row => row.size)
    if new_pairs > 0 { found.push(Idea { from, to, new_pairs }) }
  }

  found
}

// A clip is suggested facing the way that more poses lead to, so that it's mostly played as
// drawn.
fn usual_stance(known: Connections, pose: Int) -> Stance {
  claim result.pose == pose

  rightward = Stance { pose, facing: :right }
  leftward = rightward.mirrored()
  to_right = known.poses.count(source => known.arrives(source, rightward))
  to_left = known.poses.count(source => known.arrives(source, leftward))
  if to_left > to_right { leftward } else { rightward }
}

fn first_of_each_effect(
  known: Connections,
  ahead: Forecast,
  ranked: [Idea],
  count: Size,
) -> List<Idea> {
  proved require ahead.is_for(known) and ranked.all(idea => is_true(known, idea))
  proved require are_in_order(ranked)
  claim every idea in result { is_true(known, idea) }
  claim result.size <= count and are_in_order(result) and differ_in_effect(known, result)
  claim every idea in ranked { leave_out_fairly(known, result, count, idea.from, idea.to) }

  var ideas = List<Idea>(), effects = List<List<[Int]>>()
  for at, idea in ranked {
    // The ideas so far have one clip for each effect that has come up, in the order that they came.
    invariant ideas.size <= count and are_in_order(ideas) and differ_in_effect(known, ideas)
    invariant every chosen in ideas { ranked[..at].has(chosen) }
    invariant effects.size == ideas.size
      and every i, chosen in ideas { is_effect(known, chosen.from, chosen.to, effects[i]) }
    invariant every done in ranked[..at] {
      any chosen in ideas {
        chosen.new_pairs == done.new_pairs and has_effect_of(known, chosen, done.from, done.to)
      }
    }

    if ideas.size == count { break }
    effect = ahead.effect(known, idea.from, idea.to)
    prove every i, chosen in ideas {
      (effects[i] == effect) == has_effect_of(known, chosen, idea.from, idea.to)
        and (effects[i] != effect or chosen.new_pairs == idea.new_pairs)
    } by {
      effects_compare(known, chosen, effects[i], idea, effect)
    }

    if not effects.has(effect) {
      ideas.push(idea)
      effects.push(effect)
    }
  }

  ideas
}

// A clip is easier to draw if it doesn't turn round, and then if its poses look alike.
fn effort(from: Stance, to: Stance, poses: Map<Int, Pose>) -> (Bool, Int) {
  (from.facing != to.facing, poses[from.pose].figure.distance_to(poses[to.pose].figure))
}

// Where a new clip out of a dead end could go, and how many other poses it would put in reach.
pub data Rescue { to: Stance, opens: Int }

// How many other poses would be in reach of a dead end, given a clip from there to this stance.
// If she can then get to the dead end's other facing, she can play the clip mirrored too.
pub spec fn opened(known: Connections, stuck: Stance, to: Stance) -> Int {
  if walks.leads_to(known.moves, stuck, stuck.mirrored())
      or walks.leads_to(known.moves, to, stuck.mirrored()) {
    known.poses.count(other => other != stuck.pose and are_connected(known.moves, to.pose, other))
  } else {
    known.poses.count(other => other != stuck.pose and leads_to_pose(known.moves, to, other))
  }
}

// That's what really happens when the clip is added and the poses in reach are counted.
pub proof fn opening_is_real(known: Connections, way_out: Clip, more: [Move]) {
  spec stuck = way_out.from

  require leads_nowhere(known.moves, stuck) and walks.adds_suggestion(more, known.moves, way_out)

  claim opened(known, stuck, way_out.to)
    == known.poses.count(other => other != stuck.pose and leads_to_pose(more, stuck, other))

  walks.leads_to_itself(known.moves, stuck)
  prove every to: Stance {
    walks.leads_to(more, stuck, to) == walks.leads_with_clip(known.moves, way_out, stuck, to)
  } by {
    walks.one_more_clip(more, known.moves, way_out, stuck, to)
  }
}

// The ways out that open up the most poses, with the best first and one for each pose.
// Turning round on the spot is one of them, if there are clips for the other facing.
pub fn rescues(
  known: Connections,
  poses: Map<Int, Pose>,
  stuck: Stance,
  count: Size,
) -> List<Rescue> {
  claim every rescue in result { is_way_out(known, stuck, rescue) }
  claim result.size <= count
    and result.all_distinct(rescue => rescue.to.pose)
    and are_best_first(result)

  // No better one is passed over.
  claim every to in known.stances {
    opens = opened(known, stuck, to)
    opens == 0 or leave_no_room_for(result, count, to, opens)
  }

  // She's never left without a way out while there's another pose to go to.
  claim if count > 0 and known.poses.any(pose => pose != stuck.pose) { result.size > 0 }

  var options = ways_out(known, stuck)
  options.sort_by(option => (-option.opens, effort(stuck, option.to, poses)))
  best_for_each_pose(options, count)
}

spec fn is_way_out(known: Connections, stuck: Stance, rescue: Rescue) -> Bool {
  known.poses.has(rescue.to.pose)
    and rescue.opens == opened(known, stuck, rescue.to)
    and rescue.opens > 0
}

spec fn are_best_first(rescues: [Rescue]) -> Bool {
  every later in 0..rescues.size {
    every earlier in 0..later { rescues[earlier].opens >= rescues[later].opens }
  }
}

// Whether one that's as good goes to the same pose, or the list is full of ones that are as
// good.
spec fn leave_no_room_for(chosen: [Rescue], count: Int, to: Stance, opens: Int) -> Bool {
  chosen.any(rescue => rescue.to.pose == to.pose and rescue.opens >= opens)
    or chosen.size == count and chosen.all(rescue => rescue.opens >= opens)
}

fn ways_out(known: Connections, stuck: Stance) -> List<Rescue> {
  claim every rescue in result { is_way_out(known, stuck, rescue) }
  claim every to in known.stances {
    opened(known, stuck, to) == 0 or any rescue in result { rescue.to == to }
  }

  claim if known.poses.any(pose => pose != stuck.pose) { result.size > 0 }

  if known.poses.first_where(pose => pose != stuck.pose) is some(pose) {
    proof walks.leads_to_itself(known.moves, Stance { pose, facing: :right })
    prove opened(known, stuck, Stance { pose, facing: :right }) > 0
  }

  var options = List<Rescue>()
  for to in known.stances {
    opens = count_opened(known, stuck, to)
    if opens > 0 { options.push(Rescue { to, opens }) }
  }

  options
}

fn count_opened(known: Connections, stuck: Stance, to: Stance) -> Int {
  proved require known.poses.has(to.pose)
  claim result == opened(known, stuck, to)

  if known.leads(stuck, stuck.mirrored()) or known.leads(to, stuck.mirrored()) {
    known.onward_besides(to.pose, stuck.pose)
  } else {
    known.targets_besides(to, stuck.pose)
  }
}

fn best_for_each_pose(options: [Rescue], count: Size) -> List<Rescue> {
  proved require are_best_first(options)
  claim are_best_of(result, options, count)

  var best = List<Rescue>()
  for option in options {
    if best.size < count and not best.any(other => other.to.pose == option.to.pose) {
      best.push(option)
    }
  }

  best
}

spec fn are_best_of(best: [Rescue], options: [Rescue], count: Int) -> Bool {
  best.size <= count
    and best.all(rescue => options.has(rescue))
    and best.all_distinct(rescue => rescue.to.pose)
    and are_best_first(best)
    and options.all(option => leave_no_room_for(best, count, option.to, option.opens))
}
