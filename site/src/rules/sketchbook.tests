import ./clips { all_moves }
import ./fixtures { as_drawn, clip, left, right, trail_of }

const there = Clip { ..clip(1, right(1), right(2), 5), can_reverse: true }
const onward = clip(2, right(1), right(3), 4)

// Its trail goes from pose 1 to 2, back in reverse, and on to 3.
fn example() -> Sketchbook {
  var book = Sketchbook(Pose { id: 1, name: "One", figure: Figure {} })
  for id in [2, 3] {
    book.put_pose(Pose { id, name: "Pose {id}", figure: Figure {} })
  }

  for drawn in [there, onward] { book.put_clip(drawn) }
  var trail = Trail(right(1))
  for move in all_moves([there, onward]) { trail.add(move) }
  book.set_trail(trail)
  book
}

test "changing a clip's length retimes the trail" {
  var book = example()
  expect book.trail.frames() == 12
  book.put_clip(Clip { ..there, frames: 10 })
  expect book.trail.moves.size == 3 and book.trail.frames() == 22
}

test "the trail is cut where it reversed a clip that no longer allows that" {
  var book = example()
  book.put_clip(Clip { ..there, can_reverse: false })
  expect book.trail.moves.size == 1 and book.trail.end() == right(2)
}

test "the trail is cut where a clip now starts facing the other way" {
  var book = example()
  book.put_clip(Clip { ..onward, from: left(1) })
  expect book.trail.moves.size == 2
}

test "a trail isn't picked up again after the move that no longer fits" {
  var book = example()
  bounce = clip(3, right(3), right(3), 2)
  hop = clip(4, right(3), right(3), 3)
  for drawn in [bounce, hop] {
    book.put_clip(drawn)
    expect book.extend_trail(trail_of(as_drawn(drawn)))
  }

  book.put_clip(Clip { ..bounce, from: left(3) })
  expect book.trail.moves.map(move => move.clip.id) == [1, 1, 2]
}

test "removing a clip cuts the trail at its first use" {
  var book = example()
  book.remove_clip(2)
  expect book.clips.keys() == [1] and book.trail.moves.size == 2
}

test "removing a pose takes its clips, and the last pose stays" {
  var book = example()
  expect book.remove_pose(3) and book.clips.keys() == [1] and book.trail.moves.size == 2
  expect book.remove_pose(1) and book.clips.is_empty() and book.trail == Trail(right(2))
  expect not book.remove_pose(2) and book.poses.keys() == [2]
}

test "a route that was found before its clip changed is refused" {
  var book = example()
  stale = copy book.trail
  book.put_clip(Clip { ..there, can_reverse: false })
  expect not book.set_trail(stale) and not book.extend_trail(Trail(right(1)))
}

test "a sketchbook reads back, unless it has been made to break a rule" {
  saved = json.encode(example())
  expect json.try_decode<Sketchbook>(saved) == example()
  (before, after) = saved.cut_text(`"can_reverse":true`)
  expect json.try_decode<Sketchbook>(before + `"can_reverse":false` + (after else "")) is none
}

test "what's added after a deletion doesn't replace what's left" {
  gone = each(1..=3)
  lot = u32(each(0..=4))
  var book = example()
  book.put_clip(clip(3, right(2), right(3), 4))
  book.remove_clip(gone)
  book.save_clip(none, Clip { ..there, name: "New" }, lot)
  expect book.clips.size == 3 and book.clips.values().last()?.name == "New"
  book.remove_pose(gone)
  book.save_pose(none, "New", Figure {}, lot)
  expect book.poses.size == 3 and book.poses.values().last()?.name == "New"
}

test "a file that has the greatest id can still be added to" {
  var book = example()
  book.put_pose(Pose { id: Int.max_value(), name: "Last", figure: Figure {} })
  book.put_clip(Clip { ..there, id: Int.max_value() })
  var opened = json.decode<Sketchbook>(json.encode(book))
  opened.save_pose(none, "New", Figure {}, u32.max_value())
  opened.save_clip(none, there, u32.max_value())
  expect opened.poses.size == 5 and opened.clips.size == 4
}

test "a changed clip leaves the holds on the drawings that remain" {
  var book = example()
  for position in 0..=3 { book.set_hold(position, position + 1) }
  book.put_clip(Clip { ..there, frames: 10 })
  expect book.trail.holds == [1, 2, 3, 4]
  book.put_clip(Clip { ..there, can_reverse: false })
  expect book.trail.holds == [1, 2]
  book.remove_pose(2)
  expect book.trail.holds == [1]
  book.remove_pose(1)
  expect book.trail == Trail(right(3))
}

test "a frame has one beat, which can be changed or moved to a free frame" {
  var book = example()
  (first, second) = (Beat { frame: 7, pose: 1 }, Beat { frame: 9, pose: 2 })
  expect book.save_beat(none, first) is none and book.save_beat(none, second) is none
  expect book.save_beat(none, first) == :frame_taken
  expect book.save_beat(second, Beat { frame: 7, pose: 2 }) == :frame_taken
  expect book.save_beat(second, Beat { frame: 9, pose: 8 }) == :pose_gone
  expect book.save_beat(second, Beat { frame: 9, pose: 3 }) is none
  expect book.save_beat(first, Beat { frame: 8, pose: 1 }) is none

  // This one has been changed since, so it stays.
  book.remove_beat(second)
  expect book.beats.keys().sorted() == [8, 9]
  book.remove_pose(3)
  expect book.beats.keys() == [8]
}

test "a saved beat is read only if it has a pose, and a frame of its own" {
  var book = example()
  expect book.save_beat(none, Beat { frame: 77, pose: 2, facing: :left }) is none
  saved = json.encode(book)
  expect json.try_decode<Sketchbook>(saved) == book
  for broken in [saved.replace(`77,"pose":2`, `77,"pose":4`), saved.replace("[77,", "[78,")] {
    expect json.try_decode<Sketchbook>(broken) is none
  }
}

test "holding until a frame counts the clips that go, and only the beats that they hit" {
  var book = example()
  for (frame, pose) in [(5, 2), (7, 2), (9, 1), (12, 3), (20, 1)] {
    expect book.save_beat(none, Beat { frame, pose }) is none
  }

  expect book.hold_until(0, right(1), 9)
  expect book.cost_since(example().trail) == Cost { lost_clips: 2, missed_beats: 2 }
  expect book.trail.key_frames() == [1, 12] and book.beats.keys() == [5, 7, 9, 12, 20]
}

test "holding until a frame does nothing for another stance, frame or drawing" {
  var book = example()
  expect not book.hold_until(0, left(1), 9) and not book.hold_until(0, right(1), 10)
  expect not book.hold_until(1, right(2), 9) and not book.hold_until(4, right(1), 9)
  expect book == example()
}
