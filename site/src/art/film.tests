import ../rules/clips { Motion, Spin, all_moves }
import ../rules/fixtures { as_drawn, clip, example_id, example_pose, left, right, trail_of }
import ../rules/samples
import ./figure { Bone, Figure }

const stand = right(example_id("Stand"))

fn looks_like(a: Drawing, b: Drawing) -> Bool {
  (ours, theirs) = (points_of(a), points_of(b))
  List.filled_by(ours.size, i => (ours[i] - theirs[i]).length()).all(gap => gap < 0.001)
}

fn points_of(drawn: Drawing) -> List<Point> {
  (drawn.far + drawn.near).flat_map(stroke => copy stroke) + [drawn.head, drawn.eye]
}

test "every way to play a clip starts and ends on its poses, and stays above the floor" (
  first: Figure,
  second: Figure,
  motion: Motion,
  turns: Bool,
) {
  poses = two_poses(first, second)
  plain = clip(1, right(0), if turns { left(1) } else { right(1) }, 5)
  for move in all_moves([Clip { ..plain, motion, can_reverse: true, can_mirror: true }]) {
    for (step, stance) in [(0, move.start()), (4, move.end())] {
      drawn = posed(poses[stance.pose].figure, facing: stance.facing)
      expect looks_like(drawing_at(move, step, poses), drawn)
    }

    expect frames_of(trail_of(move), poses).all(frame => frame.drawing.bounds().bottom < 0.001)
  }
}

test "a reversed clip is its own frames backward, and a mirrored one is their reflection" (
  first: Figure,
  second: Figure,
  motion: Motion,
  turns: Bool,
) {
  poses = two_poses(first, second)
  plain = clip(1, right(0), if turns { left(1) } else { right(1) }, 6)
  drawn = frames_of_clip(Clip { ..plain, motion }, poses).map(frame => copy frame.drawing)
  for move in all_moves([Clip { ..plain, motion, can_reverse: true, can_mirror: true }]) {
    for at, frame in frames_of(trail_of(move), poses) {
      original = points_of(drawn[if move.is_reversed { 5 - at } else { at }])
      for i, point in points_of(frame.drawing) {
        x = if move.is_mirrored { -original[i].x } else { original[i].x }
        expect (point - Point { x, y: original[i].y }).length() < 0.001
      }
    }
  }
}

test "a clip travels the way that it faces, and back when it's reversed" {
  step = Clip {
    ..clip(1, stand, right(example_id("Stride")), 4),
    motion: Motion { travel: 30 },
    can_reverse: true,
    can_mirror: true,
  }

  poses = samples.example().poses
  paths = all_moves([step])
    .map(move => frames_of(trail_of(move), poses).map(frame => frame.x.round().to_int_clamped()))
  expect paths == [[0, 10, 20, 30], [0, -10, -20, -30], [0, -10, -20, -30], [0, 10, 20, 30]]
}

test "the pose at a join is played once, and so is the one that closes a loop" {
  poses = samples.example().poses
  crouching = right(example_id("Crouch"))
  var trail = trail_of(as_drawn(clip(1, stand, crouching, 3)))
  expect cycle_length(trail) == 3
  trail.add(as_drawn(clip(2, crouching, stand, 4)))
  crouch = posed(poses[crouching.pose].figure)
  expect frames_of(trail, poses).map(frame => looks_like(frame.drawing, crouch))
    == [false, false, true, false, false, false]
  expect cycle_length(trail) == 5
}

test "a held frame is its key frame again, and the rest are as they were" {
  book = samples.example()
  var held = copy book.trail
  for (position, frames) in [(0, 2), (5, 6), (6, 3)] { held.set_hold(Size(position), Size(frames)) }
  plain = frames_of(book.trail, book.poses)
  expected = plain[..1].repeat(2)
    + plain[..30]
    + plain[29..30].repeat(6)
    + plain[30..]
    + plain[36..].repeat(3)
  expect frames_of(held, book.poses) == expected
  expect cycle_length(held) == 47 and cycle_length(held.up_to(0)) == 3
}

fn two_poses(first: Figure, second: Figure) -> Map<Int, Pose> {
  Map.of([(0, first), (1, second)], ((id, figure)) => (id, Pose { id, name: "", figure }))
}

fn direction_of(stroke: Stroke, piece: Size) -> F64 {
  (stroke[piece + 1] - stroke[piece]).direction()
}

// The angle at each joint, in the order of Bone, measured from the strokes.
fn angles_in(drawn: Drawing) -> List<F64> {
  back = direction_of(drawn.near[0], 0)
  var angles: List<F64> = [back, direction_of(drawn.near[0], 1) - back]
  for limb in drawn.far + drawn.near[1..] {
    angles += [direction_of(limb, 0) - back, direction_of(limb, 1) - direction_of(limb, 0)]
  }

  angles
}

// How many degrees a joint is seen to turn, by following it from each frame to the next.
fn seen_turn(frames: [Frame], bone: Bone) -> Int {
  angles = frames.map(frame => angles_in(frame.drawing)[Int(bone)])
  var turn = 0.0
  for i in 1..angles.size {
    turn += (angles[i] - angles[i - 1] + 180.0).floor_mod(360.0) - 180.0
  }

  turn.round().to_int_clamped()
}

test "an arm turns just 5 degrees between poses that are 5 apart, however the clip is played" {
  (spin, circle) = each((Spin.no_spin, 0), (Spin.forward, 360))
  var first = example_pose("Stand").figure
  for _ in 0..28 { first.turn(:near_upper_arm, -5) }
  var second = copy first
  second.turn(:near_upper_arm, -5)
  plain = Clip { ..clip(1, right(0), right(1), 9), motion: Motion { spin } }
  for move in all_moves([Clip { ..plain, can_reverse: true, can_mirror: true }]) {
    frames = frames_of(trail_of(move), two_poses(first, second))
    for count in 1..9 {
      expect seen_turn(frames[..count], :near_upper_arm).abs() <= 5
    }

    expect seen_turn(frames, :near_upper_arm).abs() == 5
    expect seen_turn(frames, :spine).abs() == circle
  }
}

test "into Handstand, the far arm goes the short way from High kick, and the long way from Stand" {
  poses = samples.example().poses
  for (name, turn) in [("High kick", -67), ("Stand", 224)] {
    tip_up = clip(1, right(example_id(name)), right(example_id("Handstand")), 9)
    expect seen_turn(frames_of_clip(tip_up, poses), :far_upper_arm) == turn
  }
}

test "no joint turns more than 270 degrees, a somersault aside, and smaller turns aren't changed" (
  first: Figure,
  second: Figure,
  motion: Motion,
) {
  drawn = Clip { ..clip(1, right(0), right(1), 20), motion }
  frames = frames_of_clip(drawn, two_poses(first, second))
  for bone in Bone.all {
    circle = if bone == :spine { [0, -360, 360][Int(motion.spin)] } else { 0 }
    turn = seen_turn(frames, bone) - circle
    apart = second.bends[Int(bone)] - first.bends[Int(bone)]
    expect if apart.abs() <= 270 { turn == apart } else { turn.abs() <= 180 }
  }
}

test "each of the example's clips turns its joints straight from one bend to the other" {
  book = samples.example()
  for _, drawn in book.clips {
    (from, to) = (book.poses[drawn.from.pose].figure, book.poses[drawn.to.pose].figure)
    frames =
      frames_of_clip(Clip { ..drawn, to: right(drawn.to.pose), motion: Motion {} }, book.poses)
    for i, bone in Bone.all {
      expect seen_turn(frames, bone) == to.bends[i] - from.bends[i]
    }

    if drawn.name == "Trip" { expect seen_turn(frames, :near_upper_arm) == 210 }
  }
}
