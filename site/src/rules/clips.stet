// Clips, and the ways in which each one may be played.
import json { Json }

pub const max_clip_frames = 999

pub type Facing = right | left

// A pose, named by its id, and the way that it faces. Two clips join only at equal stances.
pub data Stance is Json { pose: Int, facing: Facing }

// A clip's frames include its first pose and its last, so it has at least two.
pub type ClipFrames = Int where 2 <= it <= max_clip_frames, "A clip has from 2 to 999 frames."

pub type Travel = Int where -200 <= it <= 200
pub type Hop = Int where 0 <= it <= 60
pub type Spin = no_spin | forward | backward

// How the whole body moves during a clip. It shapes the in-betweens, and no rule depends on it.
pub data Motion is Json { travel: Travel = 0, hop: Hop = 0, spin: Spin = :no_spin }

pub data Clip is Json {
  key id: Int,
  name: Text,
  from: Stance,
  to: Stance,
  frames: ClipFrames,
  can_reverse: Bool = false,
  can_mirror: Bool = false,
  motion: Motion = Motion {},
}

// One way to play a clip.
pub type Move {
  pub readonly clip: Clip,
  pub readonly is_reversed: Bool,
  pub readonly is_mirrored: Bool,
}
  // A clip is reversed or mirrored only when it allows that.
  claim @clip.can_reverse or not @is_reversed
  claim @clip.can_mirror or not @is_mirrored

pub Move is Json

pub fn Stance.mirrored(self) -> Stance {
  claim result.pose == @pose and result.facing != @facing

  Stance { pose: @pose, facing: if @facing == :right { :left } else { :right } }
}

pub fn Clip.touches(self, pose: Int) -> Bool {
  claim result == [@from.pose, @to.pose].has(pose)

  @from.pose == pose or @to.pose == pose
}

// Whether it has the same ends as the other, and allows all that the other does.
pub spec fn Clip.can_stand_in_for(self, other: Clip) -> Bool {
  @from == other.from
    and @to == other.to
    and (@can_reverse or not other.can_reverse)
    and (@can_mirror or not other.can_mirror)
}

// Returns none if the clip can't be played that way.
pub fn Clip.played(self, is_reversed: Bool = false, is_mirrored: Bool = false) -> Move? {
  claim (result is none) == (is_reversed and not @can_reverse or is_mirrored and not @can_mirror)
  claim if result is some(move) {
    move.clip == self and move.is_reversed == is_reversed and move.is_mirrored == is_mirrored
  }

  if is_reversed and not @can_reverse { return none }
  if is_mirrored and not @can_mirror { return none }
  Move { clip: self, is_reversed, is_mirrored }
}

pub fn Move.start(self) -> Stance {
  spec drawn = if @is_reversed { @clip.to } else { @clip.from }
  claim result.pose == drawn.pose and (result.facing != drawn.facing) == @is_mirrored

  @oriented(if @is_reversed { @clip.to } else { @clip.from })
}

pub fn Move.end(self) -> Stance {
  spec drawn = if @is_reversed { @clip.from } else { @clip.to }
  claim result.pose == drawn.pose and (result.facing != drawn.facing) == @is_mirrored

  @oriented(if @is_reversed { @clip.from } else { @clip.to })
}

fn Move.oriented(self, stance: Stance) -> Stance {
  if @is_mirrored { stance.mirrored() } else { stance }
}

// The move's first frame is already there, as the last frame of whatever came before it.
pub fn Move.added_frames(self) -> Int { @clip.frames - 1 }

// Every way in which these clips may be played.
pub fn all_moves(clips: [Clip]) -> List<Move> {
  claim every move in result { clips.has(move.clip) }
  claim every move: Move {
    if clips.has(move.clip) { result.has(move) }
  }

  var moves = List<Move>()
  for clip in clips {
    if clip.played() is some(move) { moves.push(move) }
    if clip.played(is_mirrored: true) is some(move) { moves.push(move) }
    if clip.played(is_reversed: true) is some(move) { moves.push(move) }
    if clip.played(is_reversed: true, is_mirrored: true) is some(move) { moves.push(move) }
  }

  moves
}
