// Spells out shapes for SVG's attributes.
import ./drawing { Drawing, Stroke }

pub fn path(strokes: [Stroke]) -> Text {
  strokes
    .map(stroke => {
      "M" + stroke.map(point => "{point.x.to_fixed(1)} {point.y.to_fixed(1)}").join("L")
    })
    .join("")
}

// A square view that has all of the figure and the floor. Most figures get the same scale.
pub fn view_box(drawing: Drawing) -> Text {
  box = drawing.bounds()
  side = max(max(box.right - box.left, -box.top) + 26.0, 188.0)
  left = (box.left + box.right - side) / 2.0
  [left, 8.0 - side, side, side].map(number => number.to_fixed(1)).join(" ")
}
