// Where the pose editor's dots are, and which of them a press is meant for.
import ./figure { Bone, Figure, Point }

// A place to the nearest tenth, which is how finely a dot is drawn. Whole numbers make a tie exact.
pub data Spot { x_tenths: Int, y_tenths: Int }

pub fn Spot.at(point: Point) -> Spot {
  Spot { x_tenths: tenths(point.x), y_tenths: tenths(point.y) }
}

fn tenths(length: F64) -> Int {
  (length * 10.0).round().to_int() else panic("it's near the sheet")
}

pub fn Spot.point(self) -> Point { Point { x: F64(@x_tenths) / 10.0, y: F64(@y_tenths) / 10.0 } }

fn squared_gap(a: Spot, b: Spot) -> Int {
  claim result >= 0 and (result == 0) == (a == b)

  (across, down) = (a.x_tenths - b.x_tenths, a.y_tenths - b.y_tenths)
  across * across + down * down
}

// The middle of the dot at each Bone's tip.
pub type Dots { middles: List<Spot> }
  claim @middles.size == Bone.all.size

pub fn Dots.new(drawn: Figure) -> Dots {
  skeleton = drawn.skeleton()
  Dots { middles: Bone.all.map(bone => Spot.at(skeleton.tip(bone))) }
}

pub fn Dots.middle(self, bone: Bone) -> Spot { @middles[Int(bone)] }

pub fn Dots.nearest(self, pressed: Spot) -> Bone {
  spec least = squared_gap(@middle(result), pressed)
  claim every bone: Bone { least <= squared_gap(@middle(bone), pressed) }

  // On a tie, the near limb wins.
  claim every bone: Bone {
    if is_near(bone) and squared_gap(@middle(bone), pressed) == least { is_near(result) }
  }

  // Pressing the middle of a dot takes that joint, unless another lies exactly on it.
  claim every bone: Bone {
    if @middle(bone) == pressed { @middle(result) == pressed }
  }

  // The near limbs are the last Bones, and `min_by` keeps the first that ties.
  Bone.all.reversed().min_by(bone => squared_gap(@middle(bone), pressed))
    else panic("there are bones")
}

spec fn is_near(bone: Bone) -> Bool {
  bone is :near_upper_arm | :near_forearm | :near_thigh | :near_shin
}
