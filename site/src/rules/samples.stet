// The sketchbooks that someone can start from.
import ../art/figure { Figure, Lift }
import ./clips { Clip, ClipFrames, Motion, Stance, all_moves }
import ./sketchbook { Pose, Sketchbook }
import ./trail { Trail }

// The directions are in the order of figure.Bone.
table Drawn  | title: Str     | lift: Lift | directions: [Int; 10] {
  stand      | "Stand"        | 0          | [180, 180, -16, -6, -9, -9, 14, 28, 10, 4]
  stride     | "Stride"       | 0          | [174, 176, 32, 60, -24, -38, -32, -12, 28, 14]
  run        | "Run"          | 12         | [158, 165, 55, 140, -35, -100, -60, 20, 70, -5]
  crouch     | "Crouch"       | 0          | [128, 150, -50, -30, 66, -42, -68, -48, 84, -26]
  jump       | "Jump"         | 26         | [186, 192, 125, 140, -12, -55, 105, 120, 35, -35]
  landing    | "Hero landing" | 0          | [112, 135, -115, -125, -22, -94, 6, 2, 98, -8]
  wave       | "Wave"         | 0          | [184, 188, -38, 34, -8, -8, 105, 165, 12, 4]
  kick       | "High kick"    | 0          | [205, 188, -60, -20, -4, -4, 85, 150, 112, 116]
  handstand  | "Handstand"    | 0          | [0, -12, 28, 8, 205, 240, -28, -8, 160, 160]
  sit        | "Sit"          | 0          | [195, 182, -28, -20, 88, 90, 40, 80, 135, 42]
  nap        | "Nap"          | 0          | [262, 238, 70, 90, 90, 90, 130, 60, 138, 42]
  faceplant  | "Faceplant"    | 0          | [70, 95, -62, -88, -38, -120, 62, 90, -48, -155]
  disco_up   | "Disco up"     | 0          | [174, 192, -50, 40, -20, -6, 138, 140, 30, -6]
  disco_down | "Disco down"   | 0          | [166, 152, -105, -165, -26, -26, 36, 38, 40, -14]
}

fn Drawn.pose(self) -> Pose {
  Pose {
    id: Int(self),
    name: @title,
    figure: Figure.pointing(@directions, lift: @lift),
    can_hold: self is not (:stride | :run | :jump),
  }
}

fn Drawn.stance(self) -> Stance { Stance { pose: Int(self), facing: :right } }

type Allows = nothing | reversing | mirroring | both

table Linked | title: Str   | from: Drawn | to: Drawn   | frames: ClipFrames | allows: Allows {
  step_off   | "Step off"   | :stand      | :stride     | 5                  | :both
  duck       | "Duck"       | :stand      | :crouch     | 4                  | :both
  say_hi     | "Say hi"     | :stand      | :wave       | 6                  | :reversing
  kick       | "Kick"       | :stand      | :kick       | 5                  | :both
  turn       | "Turn"       | :stand      | :stand      | 4                  | :reversing
  speed_up   | "Speed up"   | :stride     | :run        | 4                  | :mirroring
  bound      | "Bound"      | :run        | :run        | 7                  | :mirroring
  skid       | "Skid"       | :run        | :stand      | 6                  | :mirroring
  front_flip | "Front flip" | :run        | :landing    | 13                 | :mirroring
  trip       | "Trip"       | :run        | :faceplant  | 7                  | :mirroring
  spring     | "Spring"     | :crouch     | :jump       | 4                  | :both
  backflip   | "Backflip"   | :jump       | :landing    | 10                 | :mirroring
  rise       | "Rise"       | :landing    | :stand      | 8                  | :mirroring
  tip_up     | "Tip up"     | :crouch     | :handstand  | 9                  | :both
  sit_down   | "Sit down"   | :crouch     | :sit        | 6                  | :reversing
  doze_off   | "Doze off"   | :sit        | :nap        | 11                 | :nothing
  boogie     | "Boogie"     | :disco_up   | :disco_down | 5                  | :both
  take_five  | "Take five"  | :disco_down | :stand      | 6                  | :mirroring
}

table Linked.motion(self) -> Motion {
  :step_off   => Motion { travel: 30 }
  :speed_up   => Motion { travel: 55 }
  :bound      => Motion { travel: 130, hop: 24 }
  :skid       => Motion { travel: 60 }
  :front_flip => Motion { travel: 190, hop: 60, spin: :forward }
  :trip       => Motion { travel: 110, hop: 20 }
  :backflip   => Motion { travel: -50, hop: 50, spin: :backward }
  :tip_up     => Motion { travel: 45 }
  :sit_down   => Motion { travel: -20 }
  else        => Motion {}
}

fn Linked.clip(self) -> Clip {
  Clip {
    id: Int(self),
    name: @title,
    from: @from.stance(),
    to: if self == :turn { @to.stance().mirrored() } else { @to.stance() },
    frames: @frames,
    can_reverse: @allows is :reversing | :both,
    can_mirror: @allows is :mirroring | :both,
    motion: @motion(),
  }
}

pub fn blank() -> Sketchbook { Sketchbook(Drawn.stand.pose()) }

// It has two dead ends and a dance that nothing leads to, so there's something to suggest.
pub fn example() -> Sketchbook {
  var book = blank()
  for drawn in Drawn.all { book.put_pose(drawn.pose()) }
  for linked in Linked.all { book.put_clip(linked.clip()) }
  book.set_trail(opening_trail())
  book
}

fn opening_trail() -> Trail {
  var trail = Trail(Drawn.stand.stance())
  for linked in [Linked.say_hi, :say_hi, :step_off, :speed_up, :front_flip, :rise] {
    fitting = all_moves([linked.clip()]).first_where(move => move.start() == trail.end())
    trail.add(fitting else panic("the opening trail doesn't join up"))
  }

  trail
}

test "the example has all its poses and clips, and opens on a loop" {
  book = example()
  expect book.poses.size == 14 and book.clips.size == 18
  expect book.trail.is_loop() and book.trail.frames() == 6 + 6 + 5 + 4 + 13 + 8 - 5
}
