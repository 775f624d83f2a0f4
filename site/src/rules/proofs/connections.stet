// The lemmas behind the claims in connections.stet.
part of connections

// Whether the three maps have just what comes of the links that have been seen so far.
spec fn are_filled_from(
  targets: Map<Stance, Set<Int>>,
  sources: Map<Stance, Set<Int>>,
  onward: Map<Int, Set<Int>>,
  is_seen: fn(Stance, Stance) -> Bool,
) -> Bool {
  has_targets = every from: Stance {
    every pose: Int {
      lists(targets, from, pose) == either_way(pose, to => is_seen(from, to))
    }
  }

  has_sources = every to: Stance {
    every pose: Int {
      lists(sources, to, pose) == either_way(pose, from => is_seen(from, to))
    }
  }

  has_onward = every pose: Int {
    every to: Int {
      lists(onward, pose, to) == either_way(pose, from => lists(targets, from, to))
    }
  }

  has_targets and has_sources and has_onward
}

spec fn has_onward_count(known: Connections, from: Int, left_out: Int) -> Bool {
  known.onward.get(from) is some(set)
    and set.has(from)
    and set.size - Int(set.has(left_out))
      == known.poses.count(to => to != left_out and are_connected(known.moves, from, to))
}

proof fn onward_is_counted(known: Connections, from: Int, left_out: Int) {
  require known.poses.has(from)
  claim has_onward_count(known, from, left_out)

  walks.leads_to_itself(known.moves, Stance { pose: from, facing: :right })
  prove every to in known.onward[from] { known.poses.has(to) } by {
    stays_among(known.moves, known.poses, Stance { pose: from, facing: :right }, to)
  }

  size_without(
    known.onward[from],
    left_out,
    known.poses,
    to => to != left_out and are_connected(known.moves, from, to),
  )
}

proof fn targets_are_counted(known: Connections, stance: Stance, pose: Int) {
  require known.poses.has(stance.pose)
  claim known.targets.get(stance) is some(set)
    and set.size - Int(set.has(pose))
      == known.poses.count(other => other != pose and leads_to_pose(known.moves, stance, other))

  walks.leads_to_itself(known.moves, stance)
  prove every other: Int {
    lists(known.targets, stance, other) == known.targets[stance].has(other)
  }

  size_without(
    known.targets[stance],
    pose,
    known.poses,
    other => other != pose and leads_to_pose(known.moves, stance, other),
  )
}

proof fn stays_among(moves: [Move], poses: [Int], from: Stance, pose: Int) {
  require are_among(moves, poses) and poses.has(from.pose)
  claim if leads_to_pose(moves, from, pose) { poses.has(pose) }

  // No move leaves these poses, so no walk does.
  prove every to: Stance {
    if leads_to(moves, from, to) { poses.has(to.pose) }
  } by {
    walks.stays_inside(moves, from, to, stance => poses.has(stance.pose))
  }
}

// A set's size can be had by going through all the poses and counting.
proof fn size_without(set: Set<Int>, left_out: Int, poses: [Int], is_counted: fn(Int) -> Bool) {
  require poses.all_distinct(pose => pose) and every pose in set { poses.has(pose) }
  require every pose in poses { is_counted(pose) == (pose != left_out and set.has(pose)) }
  claim set.size - Int(set.has(left_out)) == poses.count(is_counted)

  members = set.keys().filter(pose => pose != left_out)
  counted = poses.filter(is_counted)
  pigeonhole(members, pose => pose, counted)
  pigeonhole(counted, pose => pose, members)
}

spec fn is_old_or_new(more: [Move], moves: [Move], clip: Clip, source: Int, target: Int) -> Bool {
  are_connected(more, source, target)
      == (are_connected(moves, source, target)
        or is_new_pair(moves, clip.from, clip.to, source, target))
    and are_connected(moves, source, source)
}

proof fn pair_is_old_or_new(more: [Move], moves: [Move], clip: Clip, source: Int, target: Int) {
  require walks.adds_suggestion(more, moves, clip)
  claim is_old_or_new(more, moves, clip, source, target)

  walks.leads_to_itself(moves, Stance { pose: source, facing: :right })
  prove every from: Stance {
    every to: Stance {
      leads_to(more, from, to) == walks.leads_with_clip(moves, clip, from, to)
    }
  } by {
    walks.one_more_clip(more, moves, clip, from, to)
  }
}

proof fn pairs_add_up(sources: [Int], poses: [Int], more: [Move], moves: [Move], clip: Clip) {
  require walks.adds_suggestion(more, moves, clip)
  claim sources.sum(from => poses.count(to => to != from and are_connected(more, from, to)))
    == sources.sum(from => poses.count(to => to != from and are_connected(moves, from, to)))
      + sources.sum(from => poses.count(to => is_new_pair(moves, clip.from, clip.to, from, to)))
  decreases sources.size

  if sources.last() is some(from) {
    pairs_add_up(sources[..sources.size - 1], poses, more, moves, clip)
    row_adds_up(from, poses, more, moves, clip)
  }
}

proof fn row_adds_up(from: Int, poses: [Int], more: [Move], moves: [Move], clip: Clip) {
  require walks.adds_suggestion(more, moves, clip)
  claim poses.count(to => to != from and are_connected(more, from, to))
    == poses.count(to => to != from and are_connected(moves, from, to))
      + poses.count(to => is_new_pair(moves, clip.from, clip.to, from, to))
  decreases poses.size

  if poses.last() is some(to) {
    row_adds_up(from, poses[..poses.size - 1], more, moves, clip)
    pair_is_old_or_new(more, moves, clip, from, to)
  }
}

// Whatever leads to a stance also leads to any facing that it can turn into.
proof fn way_in_carries_on(known: Connections, stance: Stance) {
  claim if has_way_in(known, stance) and leads_to(known.moves, stance, stance.mirrored()) {
    has_way_in(known, stance.mirrored())
  }

  prove every from: Stance {
    if leads_to(known.moves, from, stance) and leads_to(known.moves, stance, stance.mirrored()) {
      leads_to(known.moves, from, stance.mirrored())
    }
  } by {
    walks.leads_through(known.moves, from, stance, stance.mirrored())
  }
}
