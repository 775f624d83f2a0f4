// Which drawings lead to which. One is connected to another if some trail starts on the first and
// ends on the second, facing either way. A pair has a direction, so there and back are two pairs.
import ./clips { Move, Stance }
import ./reach

pub type Connections {
  pub readonly poses: List<Int>,
  pub readonly stances: List<Stance>,
  // The drawings that each stance leads to, and those that lead to it. Both include its own.
  targets: Map<Stance, Set<Int>>,
  sources: Map<Stance, Set<Int>>,
  // The drawings that each drawing leads to, whichever way it starts out facing.
  onward: Map<Int, Set<Int>>,
}

pub fn Connections.new(poses: [Int], moves: [Move]) -> Connections {
  stances =
    poses.flat_map(pose => [Stance { pose, facing: :right }, Stance { pose, facing: :left }])
  var known = Connections { poses, stances, targets: Map(), sources: Map(), onward: Map() }
  for start in stances {
    for end, _ in reach.quickest_trails(moves, start) {
      known.targets.get_or_insert(start, Set()).add(end.pose)
      known.sources.get_or_insert(end, Set()).add(start.pose)
      known.onward.get_or_insert(start.pose, Set()).add(end.pose)
    }
  }

  known
}

pub fn Connections.targets_of(self, stance: Stance) -> read Set<Int> { @targets[stance] }
pub fn Connections.sources_of(self, stance: Stance) -> read Set<Int> { @sources[stance] }

pub fn Connections.connects(self, from: Int, to: Int) -> Bool { @onward[from].has(to) }

pub fn Connections.pair_count(self) -> Int { @poses.sum(pose => @onward[pose].size - 1) }
pub fn Connections.possible_pairs(self) -> Int { @poses.size * (@poses.size - 1) }

// The pairs that a one-way clip between these stances would connect for the first time. A trail
// never needs that clip twice, so they run from what leads to its start, to what its end leads to.
pub fn Connections.new_pairs(self, from: Stance, to: Stance) -> List<(Int, Int)> {
  var pairs = List<(Int, Int)>()
  for source in @sources[from] {
    for target in @targets[to] {
      if not @connects(source, target) { pairs.push((source, target)) }
    }
  }

  pairs
}

// Whether no clips lead from here to any other drawing.
pub fn Connections.is_stuck(self, stance: Stance) -> Bool { @targets[stance].size == 1 }

// A dead end is listed once for its drawing. `is_both_ways` says that it's stuck facing either way.
pub data DeadEnd { key stance: Stance, is_both_ways: Bool }

// A drawing that's stuck facing just one way is a dead end only if a trail can get to it that way.
pub fn Connections.dead_ends(self) -> List<DeadEnd> {
  var found = List<DeadEnd>()
  for pose in @poses {
    rightward = Stance { pose, facing: :right }
    stuck = [rightward, rightward.mirrored()].filter(stance => @is_stuck(stance))
    arrived_at = stuck.first_where(stance => @sources[stance].size > 1)
    if stuck.size == 2 {
      found.push(DeadEnd { stance: arrived_at else rightward, is_both_ways: true })
    } else if arrived_at is some(stance) {
      found.push(DeadEnd { stance, is_both_ways: false })
    }
  }

  found
}
