// Small sets of clips for the rules' tests.
import ./clips { Clip, ClipFrames, Facing, Move, Stance }
import ./trail { Trail }

pub fn right(pose: Int) -> Stance { Stance { pose, facing: :right } }
pub fn left(pose: Int) -> Stance { Stance { pose, facing: :left } }

pub fn clip(id: Int, from: Stance, to: Stance, frames: ClipFrames) -> Clip {
  Clip { id, name: "Clip {id}", from, to, frames }
}

pub fn as_drawn(played: Clip) -> Move { played.played() else panic("any clip plays as drawn") }

pub fn trail_of(played: Clip) -> Trail {
  var trail = Trail(played.from)
  trail.add(as_drawn(played))
  trail
}

// A generated clip among four poses, which are few enough that clips often meet.
pub type FewPoses = Int where 1 <= it <= 4
pub type FewFrames = Int where 2 <= it <= 7

pub data Sketch {
  from: (FewPoses, Facing),
  to: (FewPoses, Facing),
  frames: FewFrames,
  can_reverse: Bool,
  can_mirror: Bool,
}

pub fn clips_of(sketches: [Sketch]) -> List<Clip> {
  List.filled_by(min(sketches.size, 6), id => {
    sketch = sketches[id]
    from = Stance { pose: sketch.from.0, facing: sketch.from.1 }
    to = Stance { pose: sketch.to.0, facing: sketch.to.1 }
    Clip {
      ..clip(id, from, to, sketch.frames),
      can_reverse: sketch.can_reverse,
      can_mirror: sketch.can_mirror,
    }
  })
}

pub const four_poses: List<Int> = [1, 2, 3, 4]

// The drawings that can be reached from a stance. It shares no code with the real search.
pub fn plain_reach(drawn: [Clip], start: Stance) -> Set<Int> {
  var seen: List<Stance> = [start]
  for _ in 0..8 {
    for (from, to) in drawn.flat_map(plain_ways) {
      if seen.has(from) and not seen.has(to) { seen.push(to) }
    }
  }

  Set.of(seen.map(stance => stance.pose))
}

pub fn plain_pairs(drawn: [Clip]) -> Set<(Int, Int)> {
  var pairs = Set<(Int, Int)>()
  for start in four_poses.flat_map(pose => [right(pose), left(pose)]) {
    for end in plain_reach(drawn, start) {
      if end != start.pose { pairs.add((start.pose, end)) }
    }
  }

  pairs
}

// Where a clip may start and end, worked out from its own fields.
pub fn plain_ways(one: Clip) -> List<(Stance, Stance)> {
  var ways = List.filled(1, (one.from, one.to))
  if one.can_reverse { ways.push((one.to, one.from)) }
  if one.can_mirror { ways += ways.map(((a, b)) => (flipped(a), flipped(b))) }
  ways
}

fn flipped(stance: Stance) -> Stance {
  if stance == right(stance.pose) { left(stance.pose) } else { right(stance.pose) }
}
