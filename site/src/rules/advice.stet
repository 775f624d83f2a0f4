// Works out which new clips would be worth drawing.
import ./clips { Stance }
import ./connections { Connections }
import ./sketchbook { Pose }

// A clip that could be drawn, and how many more pairs of drawings it would connect.
pub data Idea { from: Stance, to: Stance, new_pairs: Int }

// The clips that would connect the most pairs, with the best first. Where several would have just
// the same effect, only the easiest to draw is offered.
pub fn best_ideas(known: Connections, poses: Map<Int, Pose>, count: Size) -> List<Idea> {
  starts =
    grouped(known.stances, stance => known.poses.map(pose => known.sources_of(stance).has(pose)))
  ends =
    grouped(known.stances, stance => known.poses.map(pose => known.targets_of(stance).has(pose)))

  var ranked = List<(Int, Size, Size)>()
  for end_at, end in ends {
    gains = gains_by_drawing(known, end[0])
    for start_at, start in starts {
      var new_pairs = 0
      for source in known.sources_of(start[0]) { new_pairs += gains[source] }
      if new_pairs > 0 { ranked.push((new_pairs, start_at, end_at)) }
    }
  }

  ranked.sort_by(((new_pairs, _, _)) => -new_pairs)
  ranked.truncate(count)
  ranked.map(
    ((new_pairs, start_at, end_at)) => easiest(starts[start_at], ends[end_at], new_pairs, poses)
  )
}

// Stances with equal keys can stand in for each other, so only one of each group has to be tried.
fn grouped(stances: [Stance], key_of: fn(Stance) -> List<Bool>) -> List<List<Stance>> {
  var groups = Map<List<Bool>, List<Stance>>()
  for stance in stances { groups.get_or_insert(key_of(stance), []).push(stance) }
  groups.values()
}

// How many more drawings each one would lead to, if it led to this stance.
fn gains_by_drawing(known: Connections, end: Stance) -> Map<Int, Int> {
  targets = known.poses.filter(pose => known.targets_of(end).has(pose))
  Map.of(
    known.poses,
    pose => (pose, Int(targets.count(target => not known.connects(pose, target)))),
  )
}

fn easiest(starts: [Stance], ends: [Stance], new_pairs: Int, poses: Map<Int, Pose>) -> Idea {
  starts
      .flat_map(from => ends.map(to => Idea { from, to, new_pairs }))
      .min_by(idea => effort(idea.from, idea.to, poses))
    else panic("no group is empty")
}

// A clip is easier to draw if it doesn't turn round, and then if its poses look alike.
fn effort(from: Stance, to: Stance, poses: Map<Int, Pose>) -> (Bool, Int) {
  (from.facing != to.facing, poses[from.pose].figure.distance_to(poses[to.pose].figure))
}

// Where a new clip out of a dead end could go, and how many other drawings it would put in reach.
pub data Rescue { to: Stance, opens: Int }

// The ways out that open up the most drawings, with the best first and one for each drawing.
// Turning round on the spot is one of them, if there are clips for the other facing.
pub fn rescues(
  known: Connections,
  poses: Map<Int, Pose>,
  stuck: Stance,
  count: Size,
) -> List<Rescue> {
  var options = known.stances.map(to => {
    targets = known.targets_of(to)
    Rescue { to, opens: if targets.has(stuck.pose) { targets.size - 1 } else { targets.size } }
  })

  options.retain(option => option.opens > 0)
  options.sort_by(option => (-option.opens, effort(stuck, option.to, poses)))

  var best = List<Rescue>()
  for option in options {
    if best.size < count and not best.any(other => other.to.pose == option.to.pose) {
      best.push(option)
    }
  }

  best
}
