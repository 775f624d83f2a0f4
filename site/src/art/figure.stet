// A stick figure's skeleton. It's always kept facing right, and is flipped as it's drawn.
import json { Json }

// In a picture, y points down.
pub data Point { x: F64 = 0.0, y: F64 = 0.0 }
pub Point is vector

// A direction is in degrees: 0 is down, 90 is the way the figure faces, and 180 is up.
pub fn toward(direction: F64, length: F64) -> Point {
  Point { x: direction.to_radians().sin() * length, y: direction.to_radians().cos() * length }
}

pub fn Point.direction(self) -> F64 { @x.atan2(@y).to_degrees() }
pub fn Point.length(self) -> F64 { @x.hypot(@y) }

// `tip` names the joint at a bone's far end. `rest` is its direction from its parent's when the
// figure stands straight. Its bend is kept in the 360 degrees from `least`, which decides the way
// round that it usually swings between two poses, so that an arm goes up by the front.
pub table Bone   | tip: Str     | length: F64 | rest: Int | least: Int {
  spine          | "Shoulders"  | 50.0        | 180       | -225
  neck           | "Head"       | 19.0        | 0         | -180
  far_upper_arm  | "Far elbow"  | 28.0        | 180       | -130
  far_forearm    | "Far hand"   | 27.0        | 0         | -180
  far_thigh      | "Far knee"   | 36.0        | 180       | -170
  far_shin       | "Far foot"   | 36.0        | 0         | -180
  near_upper_arm | "Near elbow" | 28.0        | 180       | -130
  near_forearm   | "Near hand"  | 27.0        | 0         | -180
  near_thigh     | "Near knee"  | 36.0        | 180       | -170
  near_shin      | "Near foot"  | 36.0        | 0         | -180
}

table Bone.parent(self) -> Bone? {
  :spine        => none
  :far_forearm  => :far_upper_arm
  :near_forearm => :near_upper_arm
  :far_shin     => :far_thigh
  :near_shin    => :near_thigh
  else          => :spine
}

// The bone whose tip this one hangs from, or none if it starts at the hips.
pub fn Bone.hangs_from(self) -> Bone? {
  if self is :far_thigh | :near_thigh { none } else { @parent() }
}

pub type Bend = Int where -360 <= it <= 360
pub type Lift = Int where 0 <= it <= 50

// There's a bend for each Bone, and `lift` is the gap between the figure and the floor.
pub data Figure is Json { bends: [Bend; 10] = [0; 10], lift: Lift = 0 }

// Makes a figure from a direction for each Bone.
pub fn Figure.pointing(directions: [Int; 10], lift: Lift = 0) -> Figure {
  var figure = Figure { lift }
  for bone in Bone.all { figure.aim(bone, F64(directions[Int(bone)])) }
  figure
}

// Points a bone in this direction, and carries along whatever hangs from it.
pub fn Figure.aim(edit self, bone: Bone, direction: F64) {
  @turn(bone, (direction - @skeleton().direction(bone)).round().to_int_clamped(-9999, 9999))
}

pub fn Figure.turn(edit self, bone: Bone, degrees: Int) {
  @bend(bone, degrees)

  // The legs hang from the hips, so they stay put when the back bends.
  if bone == :spine {
    @bend(:far_thigh, -degrees)
    @bend(:near_thigh, -degrees)
  }
}

fn Figure.bend(edit self, bone: Bone, degrees: Int) {
  @bends[Int(bone)] = (@bends[Int(bone)] + degrees - bone.least).floor_mod(360) + bone.least
}

// The same pose on the other foot, as for the second step of a walk.
pub fn Figure.with_limbs_swapped(self) -> Figure {
  var swapped = copy self
  swapped.bends.swap(Int(Bone.far_upper_arm), Int(Bone.near_upper_arm))
  swapped.bends.swap(Int(Bone.far_forearm), Int(Bone.near_forearm))
  swapped.bends.swap(Int(Bone.far_thigh), Int(Bone.near_thigh))
  swapped.bends.swap(Int(Bone.far_shin), Int(Bone.near_shin))
  swapped
}

const longest_turn = 270

// How far a joint turns in a clip from this figure to the other. Two figures can't say which way
// round she meant, so a turn of nearly a full circle goes the short way instead.
fn Figure.degrees_to(self, other: Figure, bone: Bone) -> Int {
  spec apart = other.bends[Int(bone)] - @bends[Int(bone)]
  claim if apart.abs() <= 270 { result == apart } else { result.abs() <= 180 }

  // No joint windmills, and each arrives at the other figure.
  claim result.abs() <= 270 and (result - apart) % 360 == 0

  turn = other.bends[Int(bone)] - @bends[Int(bone)]
  if turn.abs() <= longest_turn { turn } else { (turn + 180).floor_mod(360) - 180 }
}

// How far all the joints have to turn to get from one figure to the other.
pub fn Figure.distance_to(self, other: Figure) -> Int {
  Bone.all.sum(bone => @degrees_to(other, bone).abs())
}

// A figure's bends as fractions, so that it can be between two poses.
pub type Skeleton { bends: List<F64> }

pub fn Figure.skeleton(self) -> Skeleton { Skeleton { bends: @bends.map(bend => F64(bend)) } }

// The skeleton that's a `share` of the way to another figure, and all turned by `spin` degrees.
pub fn Figure.blended(self, other: Figure, share: F64, spin: F64) -> Skeleton {
  var bends = Bone.all.map(bone => {
    start = @bends[Int(bone)]
    mix(F64(start), F64(start + @degrees_to(other, bone)), share)
  })

  bends[Int(Bone.spine)] += spin
  Skeleton { bends }
}

pub fn mix(from: F64, to: F64, share: F64) -> F64 { from * (1.0 - share) + to * share }

pub fn Skeleton.direction(self, bone: Bone) -> F64 {
  inherited = if bone.parent() is some(parent) { @direction(parent) } else { 0.0 }
  inherited + F64(bone.rest) + @bends[Int(bone)]
}

// Where a bone starts and ends, with the hips at the origin.
pub fn Skeleton.base(self, bone: Bone) -> Point {
  if bone.hangs_from() is some(upper) { @tip(upper) } else { Point {} }
}

pub fn Skeleton.tip(self, bone: Bone) -> Point {
  @base(bone) + toward(@direction(bone), bone.length)
}
