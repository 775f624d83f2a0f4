fn is_at(point: Point, x: F64, y: F64) -> Bool { (point - Point { x, y }).length() < 0.001 }

test "an unbent figure stands straight" {
  skeleton = Figure {}.skeleton()
  expect is_at(skeleton.tip(:neck), 0.0, -69.0)
  expect is_at(skeleton.tip(:near_forearm), 0.0, 5.0)
  expect is_at(skeleton.tip(:far_shin), 0.0, 72.0)
}

test "raising an elbow carries the hand along" {
  var figure = Figure {}
  figure.aim(:near_upper_arm, 90.0)
  expect is_at(figure.skeleton().tip(:near_forearm), 55.0, -50.0)
  expect is_at(figure.skeleton().tip(:far_forearm), 0.0, 5.0)
}

test "bending the back carries the head, and leaves the feet" {
  var figure = Figure {}
  figure.aim(:spine, 90.0)
  expect is_at(figure.skeleton().tip(:neck), 69.0, 0.0)
  expect is_at(figure.skeleton().tip(:near_shin), 0.0, 72.0)
}

test "an arm goes overhead by the front" {
  var raised = Figure {}
  raised.aim(:near_upper_arm, -160.0)
  halfway = Figure {}.blended(raised, 0.5, 0.0)
  expect halfway.tip(:near_upper_arm).x > 27.0
}

test "a bone points where it's aimed" (start: Figure, bone: Bone, direction: Bend) {
  var figure = copy start
  figure.aim(bone, F64(direction))
  wanted = figure.skeleton().base(bone) + toward(F64(direction), bone.length)
  expect is_at(figure.skeleton().tip(bone), wanted.x, wanted.y)
}

test "a turn of 270 degrees stays, and one of 271 goes the short way" {
  (apart, turn) = each((270, 270), (271, -89), (-270, -270), (-271, 89), (360, 0))
  expect Figure {}.degrees_to(Figure { bends: [apart; 10] }, :neck) == turn
}

test "figures that are one press of a key apart count as alike, all the way round" {
  var figure = Figure {}
  for _ in 0..72 {
    before = copy figure
    figure.turn(:near_upper_arm, -5)
    expect before.distance_to(figure) == 5
  }
}
