import ./fixtures { as_drawn, clip, left, right }

test "a shared pose counts as one frame" {
  var trail = Trail(right(1))
  expect trail.frames() == 1
  expect trail.add(as_drawn(clip(1, right(1), right(2), 5))) and trail.frames() == 5
  expect trail.add(as_drawn(clip(2, right(2), right(1), 8))) and trail.frames() == 12
  expect trail.is_loop() and not trail.up_to(1).is_loop() and not trail.up_to(0).is_loop()
}

test "a clip is refused if it starts in another pose, or facing the other way" {
  var trail = Trail(right(1))
  expect not trail.add(as_drawn(clip(1, right(2), right(1), 5)))
  expect not trail.add(as_drawn(clip(2, left(1), right(2), 5)))
  expect trail == Trail(right(1))
}

test "a saved trail that breaks a rule isn't read" {
  var trail = Trail(right(1))
  trail.add(as_drawn(clip(1, right(1), right(1), 5)))
  saved = json.encode(trail)
  expect json.try_decode<Trail>(saved) == trail
  expect json.try_decode<Trail>(saved.replace(`"start":{"pose":1`, `"start":{"pose":2`)) is none
  expect json.try_decode<Trail>(saved.replace(`"is_reversed":false`, `"is_reversed":true`)) is none
}

// Out takes 5 frames and back takes 8.
fn round_trip(holds: [Size]) -> Trail {
  var trail = Trail(right(1))
  trail.add(as_drawn(clip(1, right(1), right(2), 5)))
  trail.add(as_drawn(clip(2, right(2), right(1), 8)))
  for drawing, frames in holds { expect trail.set_hold(drawing, frames) }
  trail
}

test "a hold makes the trail longer, and the later key frames later" {
  var trail = round_trip([2, 0, 3])
  expect trail.key_frames() == [1, 7, 14] and trail.frames() == 17 and trail.is_loop()
  expect trail.up_to(1).frames() == 7 and trail.up_to(0).frames() == 3
  expect not trail.up_to(0).is_loop() and not trail.set_hold(3, 1)
}

test "holds that meet add up, even past 999" {
  both = round_trip([1, 0, 999]).followed_by(round_trip([5, 2])) else panic("they join")
  expect [0, 1, 2, 3, 4].map(drawing => both.hold_at(Size(drawing))) == [1, 0, 1004, 2, 0]
  expect round_trip([]).followed_by(round_trip([0, 2]))?.key_frames() == [1, 5, 12, 16, 25]
}

test "a saved hold is read only if it's on a drawing, and isn't negative" {
  saved = json.encode(round_trip([0, 0, 1200]))
  expect json.try_decode<Trail>(saved) == round_trip([0, 0, 1200])
  expect json.try_decode<Trail>(saved.replace("1200", "-1")) is none
  expect json.try_decode<Trail>(saved.replace("1200", "0,1")) is none
}
