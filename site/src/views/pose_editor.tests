import test_tabs { css, open_tab, wait }
import ../art/figure { Bone }
import ./steps { bend_of }

with test_tabs

const joints = css(".sheet svg")

fn open_poses_and_click(button: Str) -> test_tabs.BrowserTab {
  tab = open_tab("/")
  tab.click("Poses")
  tab.click(button)
  tab
}

test "a dragged elbow follows the pointer until it's let go, and the pose is saved" {
  tab = open_poses_and_click("New pose")
  tab.hover("Near elbow")
  tab.pointer_down()
  tab.point_at(joints, 100.0, -50.0)
  tab.pointer_up()
  tab.point_at(joints, 0.0, -110.0)
  expect bend_of(tab, "Near elbow") == 90
  tab.type("Name", " Point ")
  tab.click("Save pose")
  tab.reload()
  tab.click("Poses")
  tab.click("Edit Point")
  expect bend_of(tab, "Near elbow") == 90
}

test "the arrow keys turn a joint, which can be swapped to the far side and reset" {
  tab = open_poses_and_click("Edit Stand")
  tab.press_in("Near knee", "right")
  expect bend_of(tab, "Near knee") == 15 and bend_of(tab, "Far knee") == -9
  tab.click("Swap near and far limbs")
  expect bend_of(tab, "Near knee") == -9 and bend_of(tab, "Far knee") == 15
  tab.click("Reset")
  expect bend_of(tab, "Near knee") == 10
}

test "the keys can straighten a back that's 6 degrees off, as the pointer can" {
  tab = open_poses_and_click("Edit Stride")
  expect bend_of(tab, "Shoulders") == -6
  tab.press_in("Shoulders", "right")
  tab.press("shift+right")
  expect bend_of(tab, "Shoulders") == 0
}

test "the keys turn every joint by a single degree either way, so they reach any angle" {
  tab = open_poses_and_click("Edit Stand")
  for bone in Bone.all {
    for (key, turn) in [("right", 1), ("up", 1), ("left", -1), ("down", -1)] {
      before = bend_of(tab, bone.tip)
      tab.press_in(bone.tip, "shift+{key}")
      expect bend_of(tab, bone.tip) == before + turn
    }
  }
}

test "a pose needs a name of its own" {
  tab = open_poses_and_click("Trace a new pose from Wave")
  tab.click("Save pose")
  expect tab.is_visible("Give the pose a name.")
  tab.type("Name", "high KICK ")
  tab.click("Save pose")
  expect tab.is_visible("You already have a pose called High kick.")
  tab.type("Name", "Big wave")
  tab.click("Save pose")
  expect tab.count(css(".pose")) == 15 and tab.is_visible("Edit Wave")
}

test "Escape asks before it throws away work, and not otherwise" {
  tab = open_poses_and_click("Edit Sit")
  tab.press("escape")
  expect not tab.is_visible("Save pose")
  tab.click("Edit Sit")
  tab.type("Name", "Slump")
  tab.press("escape")
  tab.click("Keep editing")
  expect tab.value("Name") == "Slump"
  tab.press("escape")
  tab.click("Throw away")
  expect not tab.is_visible("Save pose") and tab.is_visible("Edit Sit")
}

test "a redrawn pose changes the animation, and keeps the trail" {
  tab = open_poses_and_click("Edit Stand")
  tab.type("Off the ground", "40")
  tab.click("Save pose")
  tab.click("Animate")
  tab.type("Frame", "37")
  expect (tab.attribute(css(".actor .near"), "d") else "").starts_with("M0.0 -112.")
}

test "deleting a pose takes its clips, says that the trail was cut, and can be undone" {
  tab = open_poses_and_click("Delete Run")
  expect tab.is_visible(
    "Deleted Run and its 5 clips. Your trail no longer joined up, so it now stops at frame 15."
  )
  tab.click("Undo")
  expect tab.texts(css(".pose small"))[..3] == ["8 clips", "2 clips", "5 clips"]
}

test "a trail can start at any pose" {
  tab = open_poses_and_click("Start a new trail at Disco up")
  expect tab.is_visible("You're at Disco up, facing right") and tab.count(css(".beyond")) == 0
}

test "a pose that's being edited doesn't replace one that another tab has drawn in its place" {
  tab = open_poses_and_click("Edit Disco down")
  other = open_poses_and_click("Delete Disco down")
  other.click("New pose")
  other.type("Name", "Bow")
  other.click("Save pose")
  wait(100ms)
  tab.click("Save pose")
  expect tab.texts(css(".pose strong"))[12..] == ["Disco up", "Bow", "Disco down"]
}

test "two tabs that redraw one pose keep both drawings" {
  tab = open_poses_and_click("Edit Sit")
  other = open_poses_and_click("Edit Sit")
  other.type("Off the ground", "40")
  other.click("Save pose")
  wait(100ms)
  tab.click("Save pose")
  expect tab.is_visible("Sit has been changed meanwhile. Give this one another name to keep both.")
  tab.type("Name", "Slump")
  tab.click("Save pose")
  tab.click("Edit Sit")
  expect tab.value("Off the ground") == "40" and tab.count(css(".pose")) == 15
}

test "the example can hold all its poses but three, and a new pose starts ticked" {
  tab = open_poses_and_click("Trace a new pose from Run")
  expect tab.is_checked("Can be held")
  tab.click("Cancel")
  expect steps.unticked_poses(tab) == ["Stride", "Run", "Jump"]
}

test "the tick is saved with its pose, and Undo covers it" {
  tab = open_poses_and_click("New pose")
  tab.type("Name", "Bow")
  for target in ["Can be held", "Save pose", "Edit Run", "Can be held", "Save pose"] {
    tab.click(target)
  }

  expect steps.unticked_poses(tab) == ["Stride", "Jump", "Bow"]
  tab.click("Undo")
  tab.reload()
  expect steps.unticked_poses(tab) == ["Stride", "Run", "Jump", "Bow"]
}

test "Escape asks before it throws away a changed tick" {
  tab = open_poses_and_click("Edit Stand")
  tab.click("Can be held")
  tab.press("escape")
  expect tab.is_visible("Throw away your changes?")
}
