import random
import test_tabs { BrowserTab, css }
import ../rules/fixtures { example_pose }
import ../rules/samples
import ../rules/sketchbook { Pose, Sketchbook }
import ./steps { bend_of, open_with }

with test_tabs

const sheet = css(".sheet svg")
const stand = example_pose("Stand").figure

fn open_editor_on(drawn: Figure) -> BrowserTab {
  tab = open_with(Sketchbook(Pose { id: 0, name: "Bow", figure: drawn }))
  for target in ["Poses", "Edit Bow"] { tab.click(target) }
  tab
}

fn drag_right(tab: BrowserTab, from: Point, pixels: F64) {
  tab.point_at(sheet, from.x, from.y)
  tab.pointer_down()
  tab.point_at(sheet, from.x + pixels * side / tab.bounding_box(sheet).width, from.y)
  tab.pointer_up()
}

test "the top, the middle and the bottom of the Shoulders dot all lean her forward" {
  tab = open_editor_on(stand)
  for y in [-5.0, 0.0, 5.0] {
    drag_right(tab, stand.skeleton().tip(:spine) + Point { y }, 30.0)
    expect -30 < bend_of(tab, "Shoulders") < -15 and bend_of(tab, "Head") == 0
    tab.click("Reset")
  }

  drag_right(tab, stand.skeleton().tip(:neck), 30.0)
  expect Bone.all.filter(bone => bend_of(tab, bone.tip) != stand.bends[Int(bone)]) == [:neck]
}

fn joint_that(tab: BrowserTab, condition: Literal) -> Text? {
  dot = css(".joint{condition}")
  if tab.count(dot) == 0 { none } else { tab.name_of(dot) }
}

type Pointer = mouse | finger

// Drags from a point, and gives the joint that was dragged on the way.
fn joint_taken(tab: BrowserTab, pointer: Pointer, from: Point, by: Point = Point {}) -> Text? {
  to = from + by
  if pointer == :mouse {
    tab.point_at(sheet, from.x, from.y)
    tab.pointer_down()
    if to != from { tab.point_at(sheet, to.x, to.y) }
  } else {
    tab.finger_down(sheet, from.x, from.y)
    if to != from { tab.finger_move(sheet, to.x, to.y) }
  }

  taken = joint_that(tab, ".dragged")
  if pointer == :mouse { tab.pointer_up() } else { tab.finger_up() }
  taken
}

test "a drag from the middle of any dot in the example turns that joint" {
  set_time_limit(5m)
  drawn = each(samples.example().poses.values()).figure
  tab = open_editor_on(drawn)
  for pointer in Pointer.all {
    for bone in Bone.all {
      sideways = figure.toward(drawn.skeleton().direction(bone) + 90.0, 15.0)
      expect joint_taken(tab, pointer, drawn.skeleton().tip(bone), by: sideways) == bone.tip
      expect bend_of(tab, bone.tip) != drawn.bends[Int(bone)]
      tab.click("Reset")
    }
  }
}

test "a press anywhere on a random figure's dots takes the joint whose middle is nearest" {
  set_time_limit(5m)
  var dice = random.new(u64(each(0..10))), drawn = Figure {}
  for bone in Bone.all { drawn.turn(bone, dice.below(360)) }
  tab = open_editor_on(drawn)
  skeleton = drawn.skeleton()
  for press in 0..20 {
    (bone, pointer) = (Bone.all[press / 2], Pointer.all[press % 2])
    at = skeleton.tip(bone) + figure.toward(F64(dice.below(360)), F64(dice.below(11)))
    name = joint_taken(tab, pointer, at)
    gaps = Bone.all.map(other => (skeleton.tip(other) - at).length())

    // A dot is drawn to the nearest tenth.
    expect Bone.all.find_where(other => other.tip == name) is some(taken)
      and gaps.all(gap => gaps[taken] < gap + 0.3)
  }
}

test "the near limb is taken when it lies on the far one" {
  tab = open_editor_on(Figure {})
  for bone in [Bone.near_upper_arm, :near_forearm, :near_thigh, :near_shin] {
    for pointer in Pointer.all {
      expect joint_taken(tab, pointer, Figure {}.skeleton().tip(bone)) == bone.tip
    }
  }
}

test "a dot is caught from just outside it, and blank paper, the floor and a shin take nothing" {
  tab = open_editor_on(stand)
  for pointer in Pointer.all {
    reach = if pointer == :finger { 14.0 } else { 11.0 }
    beside_hand = stand.skeleton().tip(:near_forearm) + Point { x: reach }
    expect joint_taken(tab, pointer, beside_hand) == "Near hand"
    for (x, y) in [(90.0, -90.0), (90.0, hip_height(stand) + 4.0)] {
      expect joint_taken(tab, pointer, Point { x, y }, by: Point { x: 20.0 }) is none
    }
  }

  // A finger is wide enough to catch the knee from here.
  mid_shin = (stand.skeleton().base(:near_shin) + stand.skeleton().tip(:near_shin)) * 0.5
  expect joint_taken(tab, :mouse, mid_shin) is none and tab.is_disabled("Reset")
}

test "the joint that a press takes is the one that lights up, and that the keys then turn" {
  lit = css(".sheet svg:has(.joint:hover) .nearest")
  shoulders = stand.skeleton().tip(:spine) + Point { y: -3.0 }
  tab = open_editor_on(stand)
  tab.point_at(sheet, shoulders.x, shoulders.y)
  expect tab.name_of(lit) == "Shoulders"
  tab.point_at(sheet, 90.0, -90.0)
  expect tab.count(lit) == 0

  tab.type("Name", "Lean")
  expect joint_taken(tab, each(Pointer.all), shoulders) == "Shoulders"
  expect joint_that(tab, ":focus-visible") is none
  tab.press("left")
  expect bend_of(tab, "Shoulders") == -5 and bend_of(tab, "Head") == 0
}
