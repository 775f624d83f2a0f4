import ./drawing { posed }
import ./figure { Figure }

test "a standing figure is painted in the middle of the floor, with a clear face" {
  // With this headroom, a unit is one pixel and the floor is at row 275.
  pixels = painted(Frame { drawing: posed(Figure {}), x: 0.0 }, 275.0)
  colors =
    [(200, 190), (197, 134), (20, 279), (20, 20)].map(((x, y)) => palette[pixels[y * width + x]])
  expect colors == [Pencil.graphite.color, paper, Pencil.blue.color, paper]
}

test "a figure that runs off the sheet is cropped" {
  expect painted(Frame { drawing: posed(Figure {}), x: -70.0 }, 40.0).size == width * height
}
