// Poses, clips and plain models that several files of tests share.
import random
import ./clips { Clip, ClipFrames, Facing, Move, Stance, all_moves }
import ./connections { Connections }
import ./samples
import ./sketchbook { Pose }
import ./trail { Trail }

pub fn right(pose: Int) -> Stance { Stance { pose, facing: :right } }
pub fn left(pose: Int) -> Stance { Stance { pose, facing: :left } }

pub fn example_pose(name: Str) -> Pose {
  samples.example().poses.values().first_where(pose => pose.name == name)
    else panic("the example has no such pose")
}

pub fn example_id(name: Str) -> Int { example_pose(name).id }

pub fn clip(id: Int, from: Stance, to: Stance, frames: ClipFrames) -> Clip {
  Clip { id, name: "Clip {id}", from, to, frames }
}

// A suggestion that's saved just as it opens.
pub fn suggested(from: Stance, to: Stance) -> Clip {
  Clip { ..clip(99, from, to, 2), can_mirror: true }
}

pub fn as_drawn(played: Clip) -> Move { played.played() else panic("any clip plays as drawn") }

pub fn trail_of(move: Move) -> Trail {
  var trail = Trail(move.start())
  trail.add(move)
  trail
}

// Out takes 5 frames and back takes 4, so each round trip adds 7.
pub const shuttle = all_moves([clip(1, right(1), right(2), 5), clip(2, right(2), right(1), 4)])

// A generated clip among four poses, which are few enough that clips often meet.
pub type FewPoses = Int where 1 <= it <= 4
pub type FewFrames = Int where 2 <= it <= 7

pub data Sketch {
  from: (FewPoses, Facing),
  to: (FewPoses, Facing),
  frames: FewFrames,
  can_reverse: Bool,
  can_mirror: Bool,
}

pub fn clips_of(sketches: [Sketch]) -> List<Clip> {
  List.filled_by(min(sketches.size, 6), id => {
    sketch = sketches[id]
    from = Stance { pose: sketch.from.0, facing: sketch.from.1 }
    to = Stance { pose: sketch.to.0, facing: sketch.to.1 }
    Clip {
      ..clip(id, from, to, sketch.frames),
      can_reverse: sketch.can_reverse,
      can_mirror: sketch.can_mirror,
    }
  })
}

pub const four_poses: List<Int> = [1, 2, 3, 4]

pub fn connections_of(drawn: [Clip]) -> Connections { Connections(four_poses, all_moves(drawn)) }

// Five to twelve poses, whose ids have gaps and are in no order, with up to twice as many clips.
pub fn larger_sketchbook(seed: u64) -> (List<Int>, List<Clip>) {
  var dice = random.new(seed)
  var poses = List.filled_by(5 + dice.below(8), i => 3 * i - 4)
  dice.shuffle(edit poses)
  stances = stances_of(poses)
  drawn = List.filled_by(dice.below(2 * poses.size + 1), id => Clip {
    ..clip(id, stances[dice.below(stances.size)], stances[dice.below(stances.size)], 3),
    can_reverse: dice.below(3) == 0,
    can_mirror: dice.below(2) == 0,
  })

  (poses, drawn)
}

pub fn stances_of(poses: [Int]) -> List<Stance> {
  poses.flat_map(pose => [right(pose), left(pose)])
}

// The stances that can be reached from a stance. It shares no code with the real search.
pub fn plain_walk(drawn: [Clip], start: Stance) -> List<Stance> {
  ways = drawn.flat_map(plain_ways)
  var seen: List<Stance> = [start], done = 0
  while done < seen.size {
    for (from, to) in ways {
      if from == seen[done] and not seen.has(to) { seen.push(to) }
    }

    done += 1
  }

  seen
}

pub fn plain_reach(drawn: [Clip], start: Stance) -> Set<Int> {
  Set.of(plain_walk(drawn, start).map(stance => stance.pose))
}

pub fn plain_pairs(drawn: [Clip], poses: [Int] = four_poses) -> Set<(Int, Int)> {
  var pairs = Set<(Int, Int)>()
  for start in stances_of(poses) {
    for end in plain_reach(drawn, start) {
      if end != start.pose { pairs.add((start.pose, end)) }
    }
  }

  pairs
}

// Where a clip may start and end, worked out from its own fields.
pub fn plain_ways(one: Clip) -> List<(Stance, Stance)> {
  var ways = List.filled(1, (one.from, one.to))
  if one.can_reverse { ways.push((one.to, one.from)) }
  if one.can_mirror { ways += ways.map(((a, b)) => (flipped(a), flipped(b))) }
  ways
}

fn flipped(stance: Stance) -> Stance {
  if stance == right(stance.pose) { left(stance.pose) } else { right(stance.pose) }
}
