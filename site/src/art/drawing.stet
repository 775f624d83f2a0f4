// A Drawing is the pencil strokes for a figure. The floor is at y = 0.
import ../rules/clips { Facing }
import ./figure { Bone, Figure, Point, Skeleton, toward }

pub const head_radius = 15.0
const foot_length = 10.0

pub type Stroke = List<Point>

// The far limbs are drawn first and paler, which makes a pose easy to read.
pub data Drawing {
  far: List<Stroke>,
  near: List<Stroke>,
  ponytail: Stroke,
  head: Point,
  eye: Point,
}

pub data Bounds { left: F64, right: F64, top: F64, bottom: F64 }

// The figure facing right, with its hips at the origin.
pub fn around_hips(skeleton: Skeleton) -> Drawing {
  head = skeleton.tip(:neck)
  crown = skeleton.direction(:neck)
  throat = head - toward(crown, head_radius)
  Drawing {
    far: [arm(skeleton, :far_upper_arm, :far_forearm), leg(skeleton, :far_thigh, :far_shin)],
    near: [
      [Point {}, skeleton.tip(:spine), throat],
      arm(skeleton, :near_upper_arm, :near_forearm),
      leg(skeleton, :near_thigh, :near_shin),
    ],
    ponytail: ponytail(head, crown),
    head,
    eye: head + toward(crown - 75.0, 7.5),
  }
}

fn arm(skeleton: Skeleton, upper: Bone, lower: Bone) -> Stroke {
  [skeleton.base(upper), skeleton.tip(upper), skeleton.tip(lower)]
}

fn leg(skeleton: Skeleton, thigh: Bone, shin: Bone) -> Stroke {
  toe = skeleton.tip(shin) + toward(skeleton.direction(shin) + 90.0, foot_length)
  [Point {}, skeleton.tip(thigh), skeleton.tip(shin), toe]
}

// It's on the back of the head, so it shows which way the figure faces.
fn ponytail(head: Point, crown: F64) -> Stroke {
  curl = [(45.0, 15.0), (50.0, 22.0), (62.0, 26.0), (78.0, 27.0), (96.0, 26.0), (110.0, 29.0)]
  curl.map(((turn, length)) => head + toward(crown + turn, length))
}

// The figure on the floor, or as far above it as it's lifted.
pub fn posed(figure: Figure, facing: Facing = :right) -> Drawing {
  around_hips(figure.skeleton()).placed(Point { y: -hip_height(figure) }, sign(facing))
}

pub fn hip_height(figure: Figure) -> F64 {
  around_hips(figure.skeleton()).bounds().bottom + F64(figure.lift)
}

pub fn sign(facing: Facing) -> F64 {
  if facing == :right { 1.0 } else { -1.0 }
}

// Scales the drawing sideways, where -1 flips it, and then moves it.
pub fn Drawing.placed(self, offset: Point, width: F64 = 1.0) -> Drawing {
  Drawing {
    far: @far.map(stroke => stroke.map(point => place(point, offset, width))),
    near: @near.map(stroke => stroke.map(point => place(point, offset, width))),
    ponytail: @ponytail.map(point => place(point, offset, width)),
    head: place(@head, offset, width),
    eye: place(@eye, offset, width),
  }
}

fn place(point: Point, offset: Point, width: F64) -> Point {
  Point { x: point.x * width + offset.x, y: point.y + offset.y }
}

// The box round the body. It leaves out the ponytail, which nobody stands on.
pub fn Drawing.bounds(self) -> Bounds {
  var box = Bounds {
    left: @head.x - head_radius,
    right: @head.x + head_radius,
    top: @head.y - head_radius,
    bottom: @head.y + head_radius,
  }

  for stroke in @far + @near {
    for point in stroke {
      (box.left, box.right) = (min(box.left, point.x), max(box.right, point.x))
      (box.top, box.bottom) = (min(box.top, point.y), max(box.bottom, point.y))
    }
  }

  box
}
