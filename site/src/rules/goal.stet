// When and where a route has to end. Timed routes and beats both ask for that.
import ./clips { Facing, Stance }

// A minute at 24 frames a second.
pub const max_route_frames = 1440

pub type RouteFrames = Int where 1 <= it <= max_route_frames

// Where a route has to end.
pub type Goal = anywhere | either_way(pose: Int) | at(Stance)

// With no `facing`, either will do.
pub fn Goal.on(pose: Int, facing: Facing?) -> Goal {
  if facing is some(way) { :at(Stance { pose, facing: way }) } else { :either_way(pose) }
}

pub fn Goal.accepts(self, stance: Stance) -> Bool {
  claim result == (self == :anywhere or self == :either_way(stance.pose) or self == :at(stance))

  match self {
    :anywhere => true
    :either_way(pose) => stance.pose == pose
    :at(wanted) => stance == wanted
  }
}
