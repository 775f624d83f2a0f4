// Which drawings lead to which. One is connected to another if some trail starts on the first and
// ends on the second, facing either way. A pair has a direction, so there and back are two pairs.
import ./clips { Move, Stance }
import ./reach
import ./walks { leads_to }

part proofs/connections

spec fn either_way(pose: Int, holds: fn(Stance) -> Bool) -> Bool {
  holds(Stance { pose, facing: :right }) or holds(Stance { pose, facing: :left })
}

pub spec fn leads_to_pose(moves: [Move], from: Stance, pose: Int) -> Bool {
  either_way(pose, to => leads_to(moves, from, to))
}

pub spec fn pose_leads_to(moves: [Move], pose: Int, to: Stance) -> Bool {
  either_way(pose, from => leads_to(moves, from, to))
}

pub spec fn are_connected(moves: [Move], from: Int, to: Int) -> Bool {
  either_way(from, start => leads_to_pose(moves, start, to))
}

pub spec fn connected_pairs(poses: [Int], moves: [Move]) -> Int {
  poses.sum(from => poses.count(to => to != from and are_connected(moves, from, to)))
}

pub type Connections {
  pub readonly poses: List<Int>,
  pub readonly stances: List<Stance>,
  pub readonly moves: ProofOnly<List<Move>>,
  // The drawings that each stance leads to, and those that lead to it. Both include its own.
  targets: Map<Stance, Set<Int>>,
  sources: Map<Stance, Set<Int>>,
  // The drawings that each drawing leads to, whichever way it starts out facing.
  onward: Map<Int, Set<Int>>,
}
  claim @poses.all_distinct(pose => pose) and are_among(@moves, @poses)
  claim every stance: Stance { @stances.has(stance) == @poses.has(stance.pose) }
  claim every from: Stance {
    every pose: Int {
      lists(@targets, from, pose) == (@poses.has(from.pose) and leads_to_pose(@moves, from, pose))
    }
  }
  claim every to: Stance {
    every pose: Int {
      lists(@sources, to, pose) == (@poses.has(pose) and pose_leads_to(@moves, pose, to))
    }
  }
  claim every from: Int {
    every to: Int {
      lists(@onward, from, to) == (@poses.has(from) and are_connected(@moves, from, to))
    }
  }

spec fn lists<K: Key>(sets: Map<K, Set<Int>>, key: K, pose: Int) -> Bool {
  opaque

  sets.get(key) is some(set) and set.has(pose)
}

fn are_among(moves: [Move], poses: [Int]) -> Bool {
  moves.all(move => poses.has(move.start().pose) and poses.has(move.end().pose))
}

pub fn Connections.new(poses: [Int], moves: [Move]) -> Connections {
  require Set.of(poses).size == poses.size and are_among(moves, poses)
  claim result.poses == poses and result.moves == moves

  stances =
    poses.flat_map(pose => [Stance { pose, facing: :right }, Stance { pose, facing: :left }])
  prove every stance: Stance { stances.has(stance) == poses.has(stance.pose) }

  var targets = Map<Stance, Set<Int>>(), sources = Map<Stance, Set<Int>>()
  var onward = Map<Int, Set<Int>>()
  for at, start in stances {
    invariant are_filled_from(
      targets,
      sources,
      onward,
      (from, to) => stances[..at].has(from) and leads_to(moves, from, to),
    )

    ends = reach.quickest_trails(moves, start).keys()
    prove every end: Stance { ends.has(end) == leads_to(moves, start, end) }
    for end_at, end in ends {
      invariant are_filled_from(targets, sources, onward, (from, to) => {
        stances[..at].has(from) and leads_to(moves, from, to)
          or from == start and ends[..end_at].has(to)
      })

      add_to(edit targets, start, end.pose)
      add_to(edit sources, end, start.pose)
      add_to(edit onward, start.pose, end.pose)

      // Without this step, the invariant's proof takes a long search.
      prove every to: Stance {
        ends[..end_at + 1].has(to) == (ends[..end_at].has(to) or to == end)
      }
    }
  }

  Connections { poses, stances, moves: proof_only(moves), targets, sources, onward }
}

fn add_to<K: Key + Copy>(edit sets: Map<K, Set<Int>>, key: K, pose: Int) {
  from key

  claim every any_key: K {
    every any_pose: Int {
      lists(sets, any_key, any_pose)
        == (lists(old sets, any_key, any_pose) or any_key == key and any_pose == pose)
    }
  }

  sets.get_or_insert(key, Set()).add(pose)
}

pub fn Connections.targets_of(self, stance: Stance) -> read Set<Int> {
  claim every pose: Int {
    result.has(pose) == (@poses.has(stance.pose) and leads_to_pose(@moves, stance, pose))
  }

  @targets[stance]
}

pub fn Connections.sources_of(self, stance: Stance) -> read Set<Int> {
  claim every pose: Int {
    result.has(pose) == (@poses.has(pose) and pose_leads_to(@moves, pose, stance))
  }

  @sources[stance]
}

pub fn Connections.connects(self, from: Int, to: Int) -> Bool {
  claim result == (@poses.has(from) and are_connected(@moves, from, to))

  @onward[from].has(to)
}

pub fn Connections.pair_count(self) -> Int {
  claim result == connected_pairs(@poses, @moves)

  prove every from in @poses { has_onward_count(self, from) } by { onward_is_counted(self, from) }

  @poses.sum(pose => @onward[pose].size - 1)
}

pub fn Connections.possible_pairs(self) -> Int {
  claim result == @poses.sum(from => @poses.count(to => to != from))

  prove every from in @poses { @poses.count(to => to != from) == @poses.size - 1 }

  @poses.size * (@poses.size - 1)
}

// The pairs that a one-way clip between these stances would connect for the first time. A trail
// never needs that clip twice, so they run from what leads to its start, to what its end leads to.
pub fn Connections.new_pairs(self, from: Stance, to: Stance) -> List<(Int, Int)> {
  var pairs = List<(Int, Int)>()
  for source in @sources[from] {
    for target in @targets[to] {
      if not @connects(source, target) { pairs.push((source, target)) }
    }
  }

  pairs
}

// Whether no clips lead from here to any other drawing.
pub fn Connections.is_stuck(self, stance: Stance) -> Bool { @targets[stance].size == 1 }

// A dead end is listed once for its drawing. `is_both_ways` says that it's stuck facing either way.
pub data DeadEnd { key stance: Stance, is_both_ways: Bool }

// A drawing that's stuck facing just one way is a dead end only if a trail can get to it that way.
pub fn Connections.dead_ends(self) -> List<DeadEnd> {
  var found = List<DeadEnd>()
  for pose in @poses {
    rightward = Stance { pose, facing: :right }
    stuck = [rightward, rightward.mirrored()].filter(stance => @is_stuck(stance))
    arrived_at = stuck.first_where(stance => @sources[stance].size > 1)
    if stuck.size == 2 {
      found.push(DeadEnd { stance: arrived_at else rightward, is_both_ways: true })
    } else if arrived_at is some(stance) {
      found.push(DeadEnd { stance, is_both_ways: false })
    }
  }

  found
}
