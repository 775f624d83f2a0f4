// A beat asks for a pose on one frame of the trail.
import json { Json }
import ./clips { Facing, Stance }
import ./goal { Goal, max_route_frames }
import ./trail { Trail }

part proofs/beats

// No clip can end on frame 1.
pub type BeatFrame = Int where 2 <= it <= max_route_frames

// With no `facing`, either will do.
pub data Beat is Json { frame: BeatFrame, pose: Int, facing: Facing? = none }

pub table Status | title: Str {
  hit            | "Hit"
  ahead          | "Ahead"
  missed         | "Missed"
}

pub fn Beat.goal(self) -> Goal {
  claim every stance: Stance {
    result.accepts(stance)
      == (stance.pose == @pose and (@facing is none or @facing == stance.facing))
  }

  Goal.on(@pose, @facing)
}

pub fn Beat.status(self, trail: Trail) -> Status {
  claim (result == :hit) == lands(trail, @frame, @goal())
  claim (result == :ahead) == (@frame > trail.length())

  if @frame > trail.frames() { return :ahead }
  key_frames = trail.key_frames()
  for i, move in trail.moves {
    if key_frames[i + 1] == @frame and @goal().accepts(move.end()) { return :hit }
  }

  :missed
}

// Whether a clip ends at the goal on just that frame. Arriving early and holding doesn't count.
pub spec fn lands(trail: Trail, frame: Int, goal: Goal) -> Bool {
  any i, move in trail.moves { trail.key_frame(i + 1) == frame and goal.accepts(move.end()) }
}
