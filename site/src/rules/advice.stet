// Works out which new clips would be worth drawing.
import ./clips { Move, Stance }
import ./connections { Connections, leads_nowhere, leads_to_pose }
import ./sketchbook { Pose }
import ./walks

// A clip that could be drawn, and how many more pairs of drawings it would connect.
pub data Idea { from: Stance, to: Stance, new_pairs: Int }

// The clips that would connect the most pairs, with the best first. Where several would have just
// the same effect, only the easiest to draw is offered.
pub fn best_ideas(known: Connections, poses: Map<Int, Pose>, count: Size) -> List<Idea> {
  starts =
    grouped(known.stances, stance => known.poses.map(pose => known.sources_of(stance).has(pose)))
  ends =
    grouped(known.stances, stance => known.poses.map(pose => known.targets_of(stance).has(pose)))

  var ranked = List<(Int, Size, Size)>()
  for end_at, end in ends {
    gains = gains_by_drawing(known, end[0])
    for start_at, start in starts {
      var new_pairs = 0
      for source in known.sources_of(start[0]) { new_pairs += gains[source] }
      if new_pairs > 0 { ranked.push((new_pairs, start_at, end_at)) }
    }
  }

  ranked.sort_by(((new_pairs, _, _)) => -new_pairs)
  ranked.truncate(count)
  ranked.map(
    ((new_pairs, start_at, end_at)) => easiest(starts[start_at], ends[end_at], new_pairs, poses)
  )
}

// Stances with equal keys can stand in for each other, so only one of each group has to be tried.
fn grouped(stances: [Stance], key_of: fn(Stance) -> List<Bool>) -> List<List<Stance>> {
  var groups = Map<List<Bool>, List<Stance>>()
  for stance in stances { groups.get_or_insert(key_of(stance), []).push(stance) }
  groups.values()
}

// How many more drawings each one would lead to, if it led to this stance.
fn gains_by_drawing(known: Connections, end: Stance) -> Map<Int, Int> {
  targets = known.poses.filter(pose => known.targets_of(end).has(pose))
  Map.of(
    known.poses,
    pose => (pose, Int(targets.count(target => not known.connects(pose, target)))),
  )
}

fn easiest(starts: [Stance], ends: [Stance], new_pairs: Int, poses: Map<Int, Pose>) -> Idea {
  starts
      .flat_map(from => ends.map(to => Idea { from, to, new_pairs }))
      .min_by(idea => effort(idea.from, idea.to, poses))
    else panic("no group is empty")
}

// A clip is easier to draw if it doesn't turn round, and then if its poses look alike.
fn effort(from: Stance, to: Stance, poses: Map<Int, Pose>) -> (Bool, Int) {
  (from.facing != to.facing, poses[from.pose].figure.distance_to(poses[to.pose].figure))
}

// Where a new clip out of a dead end could go, and how many other drawings it would put in reach.
pub data Rescue { to: Stance, opens: Int }

// How many other drawings would be in reach of a dead end, given a clip from there to this stance.
pub spec fn opened(known: Connections, stuck: Stance, to: Stance) -> Int {
  known.poses.count(other => other != stuck.pose and leads_to_pose(known.moves, to, other))
}

// That's what really happens when the clip is added and the drawings in reach are counted.
pub proof fn opening_is_real(known: Connections, way_out: Move) {
  spec stuck = way_out.start()

  require leads_nowhere(known.moves, stuck)

  claim opened(known, stuck, way_out.end()) == known.poses.count(
    other => other != stuck.pose and leads_to_pose(known.moves + [way_out], stuck, other)
  )

  walks.leads_to_itself(known.moves, stuck)
  prove every to: Stance {
    walks.leads_to(known.moves + [way_out], stuck, to)
      == walks.leads_with(known.moves, way_out, stuck, to)
  } by {
    walks.one_more_move(known.moves, way_out, stuck, to)
  }
}

// The ways out that open up the most drawings, with the best first and one for each drawing.
// Turning round on the spot is one of them, if there are clips for the other facing.
pub fn rescues(
  known: Connections,
  poses: Map<Int, Pose>,
  stuck: Stance,
  count: Size,
) -> List<Rescue> {
  claim every rescue in result { is_way_out(known, stuck, rescue) }
  claim result.size <= count
    and result.all_distinct(rescue => rescue.to.pose)
    and are_best_first(result)

  // No better one is passed over.
  claim every to in known.stances {
    opens = opened(known, stuck, to)
    opens == 0 or leave_no_room_for(result, count, to, opens)
  }

  // She's never left without a way out while there's another drawing to go to.
  claim if count > 0 and known.poses.any(pose => pose != stuck.pose) { result.size > 0 }

  var options = ways_out(known, stuck)
  options.sort_by(option => (-option.opens, effort(stuck, option.to, poses)))
  best_for_each_drawing(options, count)
}

spec fn is_way_out(known: Connections, stuck: Stance, rescue: Rescue) -> Bool {
  known.poses.has(rescue.to.pose)
    and rescue.opens == opened(known, stuck, rescue.to)
    and rescue.opens > 0
}

spec fn are_best_first(rescues: [Rescue]) -> Bool {
  every later in 0..rescues.size {
    every earlier in 0..later { rescues[earlier].opens >= rescues[later].opens }
  }
}

// Whether one that's as good goes to the same drawing, or the list is full of ones that are as
// good.
spec fn leave_no_room_for(chosen: [Rescue], count: Int, to: Stance, opens: Int) -> Bool {
  chosen.any(rescue => rescue.to.pose == to.pose and rescue.opens >= opens)
    or chosen.size == count and chosen.all(rescue => rescue.opens >= opens)
}

fn ways_out(known: Connections, stuck: Stance) -> List<Rescue> {
  claim every rescue in result { is_way_out(known, stuck, rescue) }
  claim every to in known.stances {
    opened(known, stuck, to) == 0 or any rescue in result { rescue.to == to }
  }

  claim if known.poses.any(pose => pose != stuck.pose) { result.size > 0 }

  if known.poses.first_where(pose => pose != stuck.pose) is some(pose) {
    proof walks.leads_to_itself(known.moves, Stance { pose, facing: :right })
    prove opened(known, stuck, Stance { pose, facing: :right }) > 0
  }

  var options = List<Rescue>()
  for at, to in known.stances {
    invariant every rescue in options { is_way_out(known, stuck, rescue) }
    invariant every done in known.stances[..at] {
      opened(known, stuck, done) == 0 or any rescue in options { rescue.to == done }
    }

    opens = known.targets_besides(to, stuck.pose)
    if opens > 0 { options.push(Rescue { to, opens }) }
  }

  options
}

fn best_for_each_drawing(options: [Rescue], count: Size) -> List<Rescue> {
  proved require are_best_first(options)
  claim are_best_of(result, options, count)

  var best = List<Rescue>()
  for at, option in options {
    invariant are_best_of(best, options[..at], count)

    if best.size < count and not best.any(other => other.to.pose == option.to.pose) {
      best.push(option)
    }
  }

  best
}

spec fn are_best_of(best: [Rescue], options: [Rescue], count: Int) -> Bool {
  best.size <= count
    and best.all(rescue => options.has(rescue))
    and best.all_distinct(rescue => rescue.to.pose)
    and are_best_first(best)
    and options.all(option => leave_no_room_for(best, count, option.to, option.opens))
}
