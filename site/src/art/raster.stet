// Paints a frame in pixels, for a GIF.
import ./drawing { Stroke, head_radius }
import ./figure { Point, mix }
import ./film { Frame, floor_depth }

pub const width = 400
pub const height = 300

const paper: u32 = 0xFFFDF7

// Each pencil has this many strengths in the palette, the paler ones for smooth edges.
const shades = 3

table Pencil | color: u32 {
  blue       | 0x5FA8D8
  pale       | 0xA09E9F
  red        | 0xDD4B39
  graphite   | 0x2C2A33
}

// The paper comes first, and then each pencil from its palest shade to its full color.
pub const palette: List<u32> = [paper] + Pencil.all.flat_map(pencil => {
  List.filled_by(shades, i => on_paper(pencil.color, F64(i + 1) / F64(shades)))
})

fn on_paper(color: u32, strength: F64) -> u32 {
  var mixed: u32 = 0
  for shift in [16, 8, 0] {
    channel = mix(F64((paper >> shift) & 0xFF), F64((color >> shift) & 0xFF), strength)
    mixed |= u32(channel.round().to_int_clamped(0, 255)) << shift
  }

  mixed
}

// `headroom` is how much of the scene above the floor has to fit.
pub fn painted(frame: Frame, headroom: F64) -> List<u8> {
  var sheet = Sheet {
    pixels: List.filled(width * height, u8(0)),
    scale: F64(height) / (headroom + floor_depth),
  }

  figure = frame.drawing
  sheet.draw(film.floor(frame.x, F64(width) / 2.0 / sheet.scale), 2.5, :blue)
  sheet.draw(figure.far, 6.0, :pale)
  sheet.draw([figure.ponytail], 7.0, :red)
  sheet.line(figure.head, figure.head, 2.0 * head_radius + 5.0, :graphite)
  sheet.line(figure.head, figure.head, 2.0 * head_radius - 5.0, none)
  sheet.line(figure.eye, figure.eye, 4.8, :graphite)
  sheet.draw(figure.near, 6.0, :graphite)
  sheet.pixels
}

type Sheet { pixels: List<u8>, scale: F64 }

fn Sheet.draw(edit self, strokes: [Stroke], thickness: F64, pencil: Pencil) {
  for stroke in strokes {
    for i in 1..stroke.size { @line(stroke[i - 1], stroke[i], thickness, pencil) }
  }
}

// Draws a line with round ends. With no pencil, it rubs out.
fn Sheet.line(edit self, from: Point, to: Point, thickness: F64, pencil: Pencil?) {
  origin = Point { x: F64(width) / 2.0, y: F64(height) - floor_depth * @scale }
  (start, end) = (origin + from * @scale, origin + to * @scale)
  reach = thickness * @scale / 2.0 + 0.5
  (left, right) = span(start.x, end.x, reach, width)
  (top, bottom) = span(start.y, end.y, reach, height)
  for y in top..bottom {
    for x in left..right {
      cover = reach - distance_to_line(Point { x: F64(x) + 0.5, y: F64(y) + 0.5 }, start, end)
      mark(
        edit @pixels[y * width + x],
        pencil,
        (cover * F64(shades)).round().to_int_clamped(0, shades),
      )
    }
  }
}

fn span(a: F64, b: F64, margin: F64, limit: Size) -> (Int, Int) {
  (
    (min(a, b) - margin).to_int_clamped(0, limit),
    (max(a, b) + margin + 1.0).to_int_clamped(0, limit),
  )
}

fn distance_to_line(point: Point, start: Point, end: Point) -> F64 {
  (along, offset) = (end - start, point - start)
  length_squared = max(along.x * along.x + along.y * along.y, 0.000001)
  share = ((offset.x * along.x + offset.y * along.y) / length_squared).clamp(0.0, 1.0)
  (offset - along * share).length()
}

// A soft edge is mixed with the paper, so it mustn't go over a stronger mark and leave a halo.
fn mark(edit pixel: u8, pencil: Pencil?, shade: Int) {
  if shade == 0 { return }
  shade_before = if pixel == 0 { 0 } else { (Int(pixel) - 1) % shades + 1 }
  if pencil is some(used) {
    if shade >= shade_before { pixel = u8(Int(used) * shades + shade) }
  } else {
    pixel = if shade == shades {
      0
    } else {
      u8(Int(pixel) - min(shade, shade_before - 1).clamp(0, shades))
    }
  }
}
