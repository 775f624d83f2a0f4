// Turns a trail into the frames that are played, and roughs in the ones between its poses.
import ../rules/clips { Clip, Move, Stance }
import ../rules/sketchbook { Pose }
import ../rules/trail { Trail, counts_on }
import ./drawing { Drawing, Stroke, around_hips, hip_height, posed, sign }
import ./figure { Point, mix }

// How much of the scene is below the floor.
pub const floor_depth = 25.0

const mark_spacing = 60.0

// The drawing has its hips at x = 0, and `x` is how far they've come along the floor.
pub data Frame { drawing: Drawing, x: F64 }

pub fn frames_of(trail: Trail, poses: Map<Int, Pose>) -> List<Frame> {
  // What's played is exactly as long as the trail says.
  claim result.size == trail.frames()

  // Each key drawing is on the frame that the strip gives for it, facing the way that the trail
  // does. Its held frames are the same drawing in the same place.
  claim every position in 0..trail.moves.size + 1 { shows_key(result, trail, position, poses) }

  opening = Frame { drawing: key_drawing(trail.start, poses), x: 0.0 }
  var frames = List.filled(1 + trail.hold_at(0), opening)
  for at, move in trail.moves {
    invariant frames.size == trail.key_frame(at) + trail.hold_at(at)
    invariant every position in 0..at + 1 { shows_key(frames, trail, position, poses) }

    start_x = frames[frames.size - 1].x
    last = move.added_frames()

    // The move's own first frame is left out, since it's the one that's there already.
    frames.append(List.filled_by(last - 1, i => {
      Frame { drawing: drawing_at(move, i + 1, poses), x: start_x + distance_at(move, i + 1) }
    }))

    arrived = Frame {
      drawing: key_drawing(move.end(), poses),
      x: start_x + distance_at(move, last),
    }

    frames.grow_by(1 + trail.hold_at(at + 1), arrived)
    proof counts_on(trail, at)
    prove every position in 0..at + 1 { shows_key(frames, trail, position, poses) }
    prove shows_key(frames, trail, at + 1, poses)
  }

  frames
}

fn key_drawing(stance: Stance, poses: Map<Int, Pose>) -> Drawing {
  claim poses.get(stance.pose) is some(pose)
    and identical(result, posed(pose.figure, facing: stance.facing))

  posed(poses[stance.pose].figure, facing: stance.facing)
}

// Whether a key drawing is on its frame, and stays just the same for as long as it's held.
pub spec fn shows_key(
  frames: [Frame],
  trail: Trail,
  position: Size,
  poses: Map<Int, Pose>,
) -> Bool {
  require position <= trail.moves.size

  first = trail.key_frame(position) - 1
  stance = trail.stance_at(position)
  0 <= first
    and first + trail.hold_at(position) < frames.size
    and poses.get(stance.pose) is some(pose)
    and identical(frames[first].drawing, posed(pose.figure, facing: stance.facing))
    and every held in first..first + trail.hold_at(position) + 1 {
      identical(frames[held], frames[first])
    }
}

// A clip by itself, as it was drawn. It has no frames if either of its poses is missing.
pub fn frames_of_clip(clip: Clip, poses: Map<Int, Pose>) -> List<Frame> {
  if not poses.has(clip.from.pose) or not poses.has(clip.to.pose) { return [] }
  var alone = Trail(clip.from)
  alone.add(clip.played() else panic("any clip plays as drawn"))
  frames_of(alone, poses)
}

// How high a picture has to be to show every frame whole, from the floor up.
pub fn headroom(frames: [Frame]) -> F64 {
  var height = 210.0
  for frame in frames { height = max(height, 18.0 - frame.drawing.bounds().top) }
  height
}

// The camera follows the figure, so it's the marks on the floor that move.
pub fn floor(camera_x: F64, half_width: F64) -> List<Stroke> {
  var strokes: List<Stroke> = [[Point { x: -half_width, y: 4.0 }, Point { x: half_width, y: 4.0 }]]
  var x = -half_width - camera_x.floor_mod(mark_spacing)
  while x < half_width + mark_spacing {
    strokes.push([Point { x, y: 10.0 }, Point { x: x - 10.0, y: 18.0 }])
    x += mark_spacing
  }

  strokes
}

// How many frames go by before the trail is shown again. A loop's two ends are one more join.
pub fn cycle_length(trail: Trail) -> Int {
  // The only frame that's ever left out is a last one that shows what the first does.
  claim result == trail.frames() - Int(trail.moves.size > 0 and trail.end() == trail.start)
  claim result >= 1

  if trail.is_loop() { trail.frames() - 1 } else { trail.frames() }
}

// How far through its clip a move is after this many frames, from 0 to 1 as the clip was drawn.
fn progress(move: Move, step: Int) -> F64 {
  F64(if move.is_reversed { move.added_frames() - step } else { step }) / F64(move.added_frames())
}

fn distance_at(move: Move, step: Int) -> F64 {
  ahead = sign(move.clip.from.facing) * mirror_sign(move)
  ahead * F64(move.clip.motion.travel) * (progress(move, step) - progress(move, 0))
}

fn mirror_sign(move: Move) -> F64 {
  if move.is_mirrored { -1.0 } else { 1.0 }
}

fn drawing_at(move: Move, step: Int, poses: Map<Int, Pose>) -> Drawing {
  in_between(move.clip, progress(move, step), poses).placed(Point {}, width: mirror_sign(move))
}

fn in_between(clip: Clip, time: F64, poses: Map<Int, Pose>) -> Drawing {
  (from, to) = (poses[clip.from.pose].figure, poses[clip.to.pose].figure)
  share = eased(time)
  body = around_hips(from.blended(to, share, spin_degrees(clip) * share))
  arc = F64(clip.motion.hop) * 4.0 * time * (1.0 - time)

  // A limb that swings low lifts the body, so nothing goes through the floor.
  height = max(mix(hip_height(from), hip_height(to), share) + arc, body.bounds().bottom)
  body.placed(Point { y: -height }, width: mix(sign(clip.from.facing), sign(clip.to.facing), share))
}

// This is halfway to a full ease in and out, so that a chain of clips doesn't halt at each pose.
fn eased(time: F64) -> F64 { mix(time, time * time * (3.0 - 2.0 * time), 0.5) }

fn spin_degrees(clip: Clip) -> F64 {
  match clip.motion.spin {
    :no_spin => 0.0
    :forward => -360.0
    :backward => 360.0
  }
}
