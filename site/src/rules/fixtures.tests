// Small sets of clips for the rules' tests.
import ./clips { Clip, ClipFrames, Facing, Move, Stance }

pub fn right(pose: Int) -> Stance { Stance { pose, facing: :right } }
pub fn left(pose: Int) -> Stance { Stance { pose, facing: :left } }

pub fn clip(id: Int, from: Stance, to: Stance, frames: ClipFrames) -> Clip {
  Clip { id, name: "Clip {id}", from, to, frames }
}

pub fn as_drawn(played: Clip) -> Move { played.played() else panic("any clip plays as drawn") }

// A generated clip among four poses, which are few enough that clips often meet.
pub type FewPoses = Int where 1 <= it <= 4
pub type FewFrames = Int where 2 <= it <= 7

pub data Sketch {
  from: (FewPoses, Facing),
  to: (FewPoses, Facing),
  frames: FewFrames,
  can_reverse: Bool,
  can_mirror: Bool,
}

pub fn clips_of(sketches: [Sketch]) -> List<Clip> {
  List.filled_by(min(sketches.size, 6), id => {
    sketch = sketches[id]
    from = Stance { pose: sketch.from.0, facing: sketch.from.1 }
    to = Stance { pose: sketch.to.0, facing: sketch.to.1 }
    Clip {
      ..clip(id, from, to, sketch.frames),
      can_reverse: sketch.can_reverse,
      can_mirror: sketch.can_mirror,
    }
  })
}
