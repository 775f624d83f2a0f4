test "a figure's lowest point is as far above the floor as it's lifted" (figure: Figure) {
  expect posed(figure).bounds().bottom.is_near(-F64(figure.lift), 0.001)
}

test "the eye leads and the ponytail trails, whichever way the figure faces" {
  to_right = posed(Figure {}, :right)
  to_left = posed(Figure {}, :left)
  expect to_right.eye.x > 5.0 and to_right.ponytail.all(point => point.x < 0.0)
  expect to_left.eye.x < -5.0 and to_left.ponytail.all(point => point.x > 0.0)
}
