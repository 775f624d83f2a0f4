fn is_at(point: Point, x: F64, y: F64) -> Bool { (point - Point { x, y }).length() < 0.001 }

test "an unbent figure stands straight" {
  skeleton = Figure {}.skeleton()
  expect is_at(skeleton.tip(:neck), 0.0, -69.0)
  expect is_at(skeleton.tip(:near_forearm), 0.0, 5.0)
  expect is_at(skeleton.tip(:far_shin), 0.0, 72.0)
}

test "raising an elbow carries the hand along" {
  var figure = Figure {}
  figure.aim(:near_upper_arm, 90.0)
  expect is_at(figure.skeleton().tip(:near_forearm), 55.0, -50.0)
  expect is_at(figure.skeleton().tip(:far_forearm), 0.0, 5.0)
}

test "bending the back carries the head, and leaves the feet" {
  var figure = Figure {}
  figure.aim(:spine, 90.0)
  expect is_at(figure.skeleton().tip(:neck), 69.0, 0.0)
  expect is_at(figure.skeleton().tip(:near_shin), 0.0, 72.0)
}

test "an arm goes overhead by the front" {
  var raised = Figure {}
  raised.aim(:near_upper_arm, -160.0)
  halfway = Figure {}.skeleton().blended(raised.skeleton(), 0.5, 0.0)
  expect halfway.tip(:near_upper_arm).x > 27.0
}

test "a bone points where it's aimed" (start: Figure, bone: Bone, direction: Bend) {
  var figure = copy start
  figure.aim(bone, F64(direction))
  wanted = figure.skeleton().base(bone) + toward(F64(direction), bone.length)
  expect is_at(figure.skeleton().tip(bone), wanted.x, wanted.y)
}
