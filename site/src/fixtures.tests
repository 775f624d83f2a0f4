// Small sets of clips for the rules' tests.
import ./clips { Clip, ClipFrames, Facing, Move, Stance }

pub fn right(pose: Int) -> Stance { Stance { pose, facing: :right } }
pub fn left(pose: Int) -> Stance { Stance { pose, facing: :left } }

pub fn clip(id: Int, from: Stance, to: Stance, frames: ClipFrames) -> Clip {
  Clip { id, name: "Clip {id}", from, to, frames }
}

pub fn as_drawn(played: Clip) -> Move { played.played() else panic("any clip plays as drawn") }
