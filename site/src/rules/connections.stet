// Which poses lead to which, though the page's own words call them drawings. One is connected to
// another if some trail starts on the first and ends on the second, facing either way. A pair has a
// direction, so there and back are two pairs.
import ./clips { Clip, Move, Stance }
import ./reach
import ./walks { leads_to }

part proofs/connections

spec fn either_way(pose: Int, condition: fn(Stance) -> Bool) -> Bool {
  condition(Stance { pose, facing: :right }) or condition(Stance { pose, facing: :left })
}

pub spec fn leads_to_pose(moves: [Move], from: Stance, pose: Int) -> Bool {
  either_way(pose, to => leads_to(moves, from, to))
}

pub spec fn pose_leads_to(moves: [Move], pose: Int, to: Stance) -> Bool {
  either_way(pose, from => leads_to(moves, from, to))
}

pub spec fn are_connected(moves: [Move], from: Int, to: Int) -> Bool {
  either_way(from, start => leads_to_pose(moves, start, to))
}

pub spec fn connected_pairs(poses: [Int], moves: [Move]) -> Int {
  poses.sum(from => poses.count(to => to != from and are_connected(moves, from, to)))
}

pub type Connections {
  pub readonly poses: List<Int>,
  pub readonly stances: List<Stance>,
  pub readonly moves: ProofOnly<List<Move>>,
  // The stances that each stance leads to.
  reached: Map<Stance, Set<Stance>>,
  // The poses that each stance leads to, and those that lead to it. Both include its own.
  targets: Map<Stance, Set<Int>>,
  sources: Map<Stance, Set<Int>>,
  // The poses that each pose leads to, whichever way it starts out facing.
  onward: Map<Int, Set<Int>>,
}
  claim @poses.all_distinct(pose => pose) and are_among(@moves, @poses)
  claim every stance: Stance { @stances.has(stance) == @poses.has(stance.pose) }
  claim are_all_reached(@reached, @moves)
  claim every from: Stance {
    every pose: Int {
      lists(@targets, from, pose) == (@poses.has(from.pose) and leads_to_pose(@moves, from, pose))
    }
  }
  claim every to: Stance {
    every pose: Int {
      lists(@sources, to, pose) == (@poses.has(pose) and pose_leads_to(@moves, pose, to))
    }
  }
  claim every from: Int {
    every to: Int {
      lists(@onward, from, to) == (@poses.has(from) and are_connected(@moves, from, to))
    }
  }

spec fn lists<K: Key>(sets: Map<K, Set<Int>>, key: K, pose: Int) -> Bool {
  opaque

  sets.get(key) is some(set) and set.has(pose)
}

spec fn are_all_reached(reached: Map<Stance, Set<Stance>>, moves: [Move]) -> Bool {
  every from, ends in reached {
    every to: Stance { ends.has(to) == leads_to(moves, from, to) }
  }
}

pub fn are_among(moves: [Move], poses: [Int]) -> Bool {
  moves.all(move => poses.has(move.start().pose) and poses.has(move.end().pose))
}

pub fn Connections.new(poses: [Int], moves: [Move]) -> Connections {
  require Set.of(poses).size == poses.size and are_among(moves, poses)
  claim result.poses == poses and result.moves == moves

  stances =
    poses.flat_map(pose => [Stance { pose, facing: :right }, Stance { pose, facing: :left }])
  prove every stance: Stance { stances.has(stance) == poses.has(stance.pose) }

  var targets = Map<Stance, Set<Int>>(), sources = Map<Stance, Set<Int>>()
  var onward = Map<Int, Set<Int>>(), reached = Map<Stance, Set<Stance>>()
  for at, start in stances {
    invariant are_all_reached(reached, moves)
    invariant are_filled_from(
      targets,
      sources,
      onward,
      (from, to) => stances[..at].has(from) and leads_to(moves, from, to),
    )

    ends = reach.quickest_trails(moves, start).keys()
    prove every end: Stance { ends.has(end) == leads_to(moves, start, end) }
    reached[start] = Set.of(ends)
    for end_at, end in ends {
      invariant are_filled_from(targets, sources, onward, (from, to) => {
        stances[..at].has(from) and leads_to(moves, from, to)
          or from == start and ends[..end_at].has(to)
      })

      add_to(edit targets, start, end.pose)
      add_to(edit sources, end, start.pose)
      add_to(edit onward, start.pose, end.pose)

      // Without this step, the invariant's proof takes a long search.
      prove every to: Stance {
        ends[..end_at + 1].has(to) == (ends[..end_at].has(to) or to == end)
      }
    }
  }

  Connections { poses, stances, moves: proof_only(moves), reached, targets, sources, onward }
}

fn add_to<K: Key + Copy + Owned>(edit sets: Map<K, Set<Int>>, key: K, pose: Int) {
  claim every any_key: K {
    every any_pose: Int {
      lists(sets, any_key, any_pose)
        == (lists(old sets, any_key, any_pose) or any_key == key and any_pose == pose)
    }
  }

  sets.get_or_insert(key, Set()).add(pose)
}

pub fn Connections.arrives(self, source: Int, to: Stance) -> Bool {
  claim result == (@poses.has(source) and pose_leads_to(@moves, source, to))

  @sources[to].has(source)
}

pub fn Connections.leads(self, from: Stance, to: Stance) -> Bool {
  claim result == leads_to(@moves, from, to)

  @reached[from].has(to)
}

pub fn Connections.connects(self, from: Int, to: Int) -> Bool {
  claim result == (@poses.has(from) and are_connected(@moves, from, to))

  @onward[from].has(to)
}

pub fn Connections.pair_count(self) -> Int {
  claim result == connected_pairs(@poses, @moves)

  prove every from in @poses { has_onward_count(self, from, from) } by {
    onward_is_counted(self, from, from)
  }

  @poses.sum(pose => @onward[pose].size - 1)
}

pub fn Connections.possible_pairs(self) -> Int {
  claim result == @poses.sum(from => @poses.count(to => to != from))

  @poses.size * (@poses.size - 1)
}

// Whether a suggested clip between these stances would connect this pair for the first time. Such a
// clip is one-way, and can be mirrored.
pub spec fn is_new_pair(moves: [Move], from: Stance, to: Stance, source: Int, target: Int) -> Bool {
  could_play(moves, source, from, to) and is_new_target(moves, source, to, target)
    or could_play(moves, source, from.mirrored(), to.mirrored())
      and is_new_target(moves, source, to.mirrored(), target)
}

// Whether some trail from this pose could play that clip this way round.
pub spec fn could_play(moves: [Move], source: Int, from: Stance, to: Stance) -> Bool {
  either_way(source, start => walks.gets_to_play(moves, start, from, to))
}

// How many pairs that clip would connect for the first time.
pub spec fn Connections.gain(self, from: Stance, to: Stance) -> Int {
  opaque

  @poses.sum(source => @poses.count(target => is_new_pair(@moves, from, to, source, target)))
}

// Those two say what really happens when the clip is added and the pairs are counted again.
pub proof fn gain_is_real(known: Connections, clip: Clip, more: [Move]) {
  require walks.adds_suggestion(more, known.moves, clip)
  claim connected_pairs(known.poses, more)
    == connected_pairs(known.poses, known.moves) + known.gain(clip.from, clip.to)
  claim every source: Int {
    every target: Int {
      is_new_pair(known.moves, clip.from, clip.to, source, target)
        == (are_connected(more, source, target) and not are_connected(known.moves, source, target))
    }
  }

  prove every source: Int {
    every target: Int { is_old_or_new(more, known.moves, clip, source, target) }
  } by {
    pair_is_old_or_new(more, known.moves, clip, source, target)
  }

  pairs_add_up(known.poses, known.poses, more, known.moves, clip)
}

// The pairs that a suggested clip between these stances would connect for the first time.
pub fn Connections.new_pairs(self, from: Stance, to: Stance) -> List<(Int, Int)> {
  require @poses.has(to.pose)
  claim result.size == @gain(from, to)
  claim every source: Int {
    every target: Int {
      result.has((source, target))
        == (@poses.has(source)
          and @poses.has(target)
          and is_new_pair(@moves, from, to, source, target))
    }
  }

  var pairs = List<(Int, Int)>()
  for at, source in @poses {
    invariant every done: Int {
      every target: Int {
        pairs.has((done, target))
          == (@poses[..at].has(done)
            and @poses.has(target)
            and is_new_pair(@moves, from, to, done, target))
      }
    }

    gained = @gained_by(source, from, to)
    pairs.append(gained.map(target => (source, target)))
  }

  pairs
}

// The poses to which that clip would connect `source` for the first time.
fn Connections.gained_by(self, source: Int, from: Stance, to: Stance) -> List<Int> {
  proved require @poses.has(source) and @poses.has(to.pose)
  claim result.size == @poses.count(target => is_new_pair(@moves, from, to, source, target))
  claim every target: Int {
    result.has(target) == (@poses.has(target) and is_new_pair(@moves, from, to, source, target))
  }

  var gained = List<Int>()
  for target in @poses {
    if @would_connect(from, to, source, target) { gained.push(target) }
  }

  gained
}

fn Connections.would_connect(self, from: Stance, to: Stance, source: Int, target: Int) -> Bool {
  proved require @poses.has(source) and @poses.has(to.pose)
  claim result == is_new_pair(@moves, from, to, source, target)

  not @connects(source, target)
    and (@targets[to].has(target) and @would_play(source, from, to)
      or @targets[to.mirrored()].has(target)
        and @would_play(source, from.mirrored(), to.mirrored()))
}

fn Connections.would_play(self, source: Int, from: Stance, to: Stance) -> Bool {
  proved require @poses.has(source)
  claim result == could_play(@moves, source, from, to)

  @arrives(source, from) or @arrives(source, from.mirrored()) and @leads(to.mirrored(), from)
}

pub spec fn is_new_target(moves: [Move], source: Int, to: Stance, target: Int) -> Bool {
  leads_to_pose(moves, to, target) and not are_connected(moves, source, target)
}

// The poses that `source` would be connected to for the first time, if it led to this stance.
pub fn Connections.new_targets(self, source: Int, to: Stance) -> List<Int> {
  proved require @poses.has(source) and @poses.has(to.pose)
  claim result == @poses.filter(target => is_new_target(@moves, source, to, target))

  targets = @targets[to]
  already = @onward[source]
  prove every target in @poses {
    targets.has(target) == lists(@targets, to, target)
      and already.has(target) == lists(@onward, source, target)
  }

  prove every target in @poses {
    (targets.has(target) and not already.has(target)) == is_new_target(@moves, source, to, target)
  }

  @poses.filter(target => targets.has(target) and not already.has(target))
}

// The same, if it led to this pose facing both ways.
pub fn Connections.new_onward(self, source: Int, pose: Int) -> List<Int> {
  proved require @poses.has(source) and @poses.has(pose)
  claim result == @poses.filter(
    target => are_connected(@moves, pose, target) and not are_connected(@moves, source, target)
  )

  onward = @onward[pose]
  already = @onward[source]
  prove every target in @poses {
    onward.has(target) == lists(@onward, pose, target)
      and already.has(target) == lists(@onward, source, target)
  }

  prove every target in @poses {
    onward.has(target) == are_connected(@moves, pose, target)
      and already.has(target) == are_connected(@moves, source, target)
  }

  @poses.filter(target => onward.has(target) and not already.has(target))
}

// How many poses this stance leads to, besides `pose`.
pub fn Connections.targets_besides(self, stance: Stance, pose: Int) -> Int {
  proved require @poses.has(stance.pose)
  claim result == @poses.count(other => other != pose and leads_to_pose(@moves, stance, other))

  proof targets_are_counted(self, stance, pose)

  targets = @targets[stance]
  if targets.has(pose) { targets.size - 1 } else { targets.size }
}

// The same for a pose, whichever way it starts out facing.
pub fn Connections.onward_besides(self, from: Int, pose: Int) -> Int {
  proved require @poses.has(from)
  claim result == @poses.count(other => other != pose and are_connected(@moves, from, other))

  proof onward_is_counted(self, from, pose)

  onward = @onward[from]
  if onward.has(pose) { onward.size - 1 } else { onward.size }
}

pub spec fn leads_nowhere(moves: [Move], stance: Stance) -> Bool {
  every to: Stance {
    if leads_to(moves, stance, to) { to.pose == stance.pose }
  }
}

// Whether no clips lead from here to any other pose.
pub fn Connections.is_stuck(self, stance: Stance) -> Bool {
  require @poses.has(stance.pose)
  claim result == leads_nowhere(@moves, stance)

  @targets_besides(stance, stance.pose) == 0
}

// Whether some other pose leads here.
fn Connections.is_arrived_at(self, stance: Stance) -> Bool {
  claim result == has_way_in(self, stance)

  @sources[stance].any(pose => pose != stance.pose)
}

spec fn has_way_in(known: Connections, stance: Stance) -> Bool {
  any pose in known.poses {
    pose != stance.pose and pose_leads_to(known.moves, pose, stance)
  }
}

// A pose that's stuck facing just one way is a dead end only if a trail can get to it that way,
// from another pose or by turning on the spot.
pub spec fn Connections.is_dead_end(self, stance: Stance) -> Bool {
  leads_nowhere(@moves, stance)
    and (leads_nowhere(@moves, stance.mirrored())
      or has_way_in(self, stance)
      or leads_to(@moves, stance.mirrored(), stance))
}

// A dead end is listed once for its pose. `is_both_ways` says that it's stuck facing either way.
pub data DeadEnd { key stance: Stance, is_both_ways: Bool }

pub fn Connections.dead_ends(self) -> List<DeadEnd> {
  claim every listed in result { @poses.has(listed.stance.pose) and describes(self, listed) }
  claim result.all_distinct(listed => listed.stance.pose)

  // None is missed.
  claim every stance in @stances {
    if @is_dead_end(stance) {
      any listed in result { listed.stance.pose == stance.pose }
    }
  }

  // Wherever clips can take her and leave her stuck, she's told of that pose.
  claim every from in @stances {
    every stuck in @stances {
      if from != stuck and leads_to(@moves, from, stuck) and leads_nowhere(@moves, stuck) {
        any listed in result { listed.stance.pose == stuck.pose }
      }
    }
  }

  var found = List<DeadEnd>()
  for at, pose in @poses {
    invariant every listed in found {
      @poses[..at].has(listed.stance.pose) and describes(self, listed)
    }

    invariant every done in @poses[..at] {
      if either_way(done, stance => @is_dead_end(stance)) {
        any listed in found { listed.stance.pose == done }
      }
    }

    if @dead_end_at(pose) is some(dead_end) { found.push(dead_end) }
  }

  found
}

// It's listed facing a way in which a trail can arrive from another pose, if there is one.
spec fn describes(known: Connections, listed: DeadEnd) -> Bool {
  other_way = listed.stance.mirrored()
  known.is_dead_end(listed.stance)
    and listed.is_both_ways == leads_nowhere(known.moves, other_way)
    and (has_way_in(known, listed.stance) or not has_way_in(known, other_way))
}

fn Connections.dead_end_at(self, pose: Int) -> DeadEnd? {
  proved require @poses.has(pose)
  claim (result is not none) == either_way(pose, stance => @is_dead_end(stance))
  claim if result is some(found) { found.stance.pose == pose and describes(self, found) }

  rightward = Stance { pose, facing: :right }
  leftward = rightward.mirrored()
  is_both_ways = @is_stuck(rightward) and @is_stuck(leftward)
  if @is_stuck(rightward) and @is_arrived_at(rightward) {
    return DeadEnd { stance: rightward, is_both_ways }
  }

  if @is_stuck(leftward) and @is_arrived_at(leftward) {
    return DeadEnd { stance: leftward, is_both_ways }
  }

  proof way_in_carries_on(self, rightward)
  if is_both_ways or @is_stuck(rightward) and @leads(leftward, rightward) {
    return DeadEnd { stance: rightward, is_both_ways }
  }

  if @is_stuck(leftward) and @leads(rightward, leftward) {
    return DeadEnd { stance: leftward, is_both_ways }
  }

  none
}
