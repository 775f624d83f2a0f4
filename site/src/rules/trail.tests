import ./fixtures { as_drawn, clip, left, right }

test "a shared pose counts as one frame" {
  var trail = Trail(right(1))
  expect trail.frames() == 1
  expect trail.add(as_drawn(clip(1, right(1), right(2), 5))) and trail.frames() == 5
  expect trail.add(as_drawn(clip(2, right(2), right(1), 8))) and trail.frames() == 12
  expect trail.is_loop() and not trail.up_to(1).is_loop() and not trail.up_to(0).is_loop()
}

test "a clip is refused if it starts in another pose, or facing the other way" {
  var trail = Trail(right(1))
  expect not trail.add(as_drawn(clip(1, right(2), right(1), 5)))
  expect not trail.add(as_drawn(clip(2, left(1), right(2), 5)))
  expect trail == Trail(right(1))
}

test "a saved trail that breaks a rule isn't read" {
  var trail = Trail(right(1))
  trail.add(as_drawn(clip(1, right(1), right(1), 5)))
  saved = json.encode(trail)
  expect json.try_decode<Trail>(saved) == trail
  expect json.try_decode<Trail>(saved.replace(`"start":{"pose":1`, `"start":{"pose":2`)) is none
  expect json.try_decode<Trail>(saved.replace(`"is_reversed":false`, `"is_reversed":true`)) is none
}
