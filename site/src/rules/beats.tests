import ./fixtures { as_drawn, clip, left, right, trail_of }

test "a beat is hit only as a clip ends, in its pose and facing" {
  // It holds pose 1 until frame 3, and then pose 2 from frame 7 to 9.
  var trail = trail_of(as_drawn(clip(1, right(1), left(2), 5)))
  trail.set_hold(0, 2)
  trail.set_hold(1, 2)
  statuses = [6, 7, 8, 9, 10].map(frame => Beat { frame, pose: 2 }.status(trail))
  expect statuses == [:missed, :hit, :missed, :missed, :ahead]
  expect Beat { frame: 7, pose: 2, facing: :left }.status(trail) == :hit
  expect Beat { frame: 7, pose: 2, facing: :right }.status(trail) == :missed
  expect [2, 3, 7].all(frame => Beat { frame, pose: 1 }.status(trail) == :missed)
}
