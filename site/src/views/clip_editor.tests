import test_tabs { css, open_tab, wait }

with test_tabs

test "a pose that's out of reach can be linked, and then reached" {
  tab = open_tab("/")
  tab.click("Add a clip to Disco up")
  tab.type("Frame count", "9")
  tab.type("To, facing", "facing left")
  tab.click("Save clip")
  tab.click("Go to Disco up by Stand to Disco up")
  expect tab.is_visible("You're at Disco up, facing left")
  expect tab.texts(css(".total")) == ["45 frames · 3.8 s"]

  // It wasn't marked as reversible.
  expect tab.texts(css(".card-inner strong, .card-inner .move-name")) == ["Disco down", "Boogie"]
}

test "a frame count that can't be right is refused, and the rest of the form is kept" {
  tab = open_tab("/")
  tab.click("Add a clip to Disco up")
  tab.type("Name", "Groove")
  for typed in ["1", "", "1000", "4.5"] {
    tab.type("Frame count", typed)
    expect tab.count(css("dialog .alert")) == 0
    tab.click("Save clip")
    expect tab.is_visible("A clip has from 2 to 999 frames, counting both of its poses.")
  }

  tab.type("Frame count", "2")
  tab.click("Save clip")
  expect tab.is_visible("Go to Disco up by Groove")
}

test "the preview plays the clip as it's changed" {
  tab = open_tab("/")
  tab.click("Add a clip to Disco up")
  tab.type("Frame count", "4")
  expect tab.texts(css("dialog .counter")) == ["1 / 4"]
  wait(700ms)
  expect tab.texts(css("dialog .counter")) == ["4 / 4"]
}

test "taking away a permission cuts the trail that relied on it, and says so" {
  tab = open_tab("/")
  tab.click("Clips")
  tab.click("Edit Say hi")
  tab.click("Can be reversed")
  tab.click("Save clip")
  expect tab.is_visible("Saved Say hi. Your trail no longer joined up, so it now stops at frame 6.")
  tab.click("Animate")
  expect tab.texts(css(".frame-number")) == ["1", "6"]
}

test "a clip can't be saved to a pose that another tab has deleted" {
  tab = open_tab("/")
  other = open_tab("/")
  tab.click("Add a clip to Disco up")
  other.click("Poses")
  other.click("Delete Disco up")
  wait(100ms)
  tab.click("Save clip")
  expect tab.is_visible("One of these poses has been deleted. Choose another.")
  tab.type("To", "Disco down")
  tab.click("Save clip")
  expect tab.is_visible("Go to Disco down by Stand to Disco down")
}

test "two tabs that are each adding a clip keep both" {
  tab = open_tab("/")
  other = open_tab("/")
  tab.click("Add a clip to Disco up")
  other.click("Add a clip to Disco down")
  tab.click("Save clip")
  other.click("Save clip")
  wait(100ms)
  expect tab.is_visible("Go to Disco up by Stand to Disco up")
  expect tab.is_visible("Go to Disco down by Stand to Disco down")
}

test "a clip's hop is saved with it, and lifts her halfway through" {
  tab = open_tab("/")
  tab.click("Add a clip to Disco up")
  tab.type("To", "Stand")
  tab.type("Frame count", "3")
  tab.type("Hop", "40")
  tab.click("Save clip")
  tab.click("Go to Stand by Stand to Stand")
  for (frame, hips) in [("37", "M0.0 -72."), ("38", "M0.0 -112."), ("39", "M0.0 -72.")] {
    tab.click("Show frame 1: Stand, facing right")
    tab.type("Frame", frame)
    expect (tab.attribute(css(".actor .near"), "d") else "").starts_with(hips)
  }
}

test "a clip that's being edited doesn't replace one that another tab has made in its place" {
  tab = open_tab("/")
  other = open_tab("/")
  tab.click("Clips")
  tab.click("Edit Take five")
  other.click("Clips")
  other.click("Delete Take five")
  other.click("New clip")
  other.click("Save clip")
  wait(100ms)
  tab.click("Save clip")
  expect tab.texts(css("tbody strong"))[16..] == ["Boogie", "Stand to Disco down", "Take five"]
}

test "a clip isn't joined to a pose that another tab has drawn since its own was deleted" {
  tab = open_tab("/")
  other = open_tab("/")
  tab.click("Clips")
  tab.click("Edit Take five")
  for target in ["Poses", "Delete Disco down", "New pose"] { other.click(target) }
  other.type("Name", "Bow")
  other.click("Save pose")
  wait(100ms)
  tab.click("Save clip")
  expect tab.is_visible("One of these poses has been deleted. Choose another.")
}

// The near arm is the second of the actor's near strokes, and starts at her shoulder.
fn arm_points_up_and_back(tab: test_tabs.BrowserTab, panel: Literal) -> Bool {
  path = tab.attribute(css("{panel} .actor .near"), "d") else return false
  arm = path.split('M').list()[2].replace("L", " ")
  [shoulder_x, shoulder_y, elbow_x, elbow_y, ..] =
    arm.words().list().filter_map(it => it.to_float()) else return false
  elbow_x < shoulder_x - 20.0 and elbow_y < shoulder_y - 15.0
}

test "an arm doesn't windmill between two poses that look alike, in the preview or the player" {
  set_time_limit(2m)
  tab = open_tab("/")
  for target in ["Pause", "Poses"] { tab.click(target) }
  for (traced, name, presses) in [("Stand", "Reach", 28), ("Reach", "Stretch", 1)] {
    tab.click("Trace a new pose from {traced}")
    for _ in 0..presses { tab.press_in("Near elbow", "left") }
    tab.type("Name", name)
    tab.click("Save pose")
  }

  for target in ["Start a new trail at Reach", "Clips", "New clip"] { tab.click(target) }
  for (field, typed) in [("From", "Reach"), ("To", "Stretch"), ("Frame count", "9")] {
    tab.type(field, typed)
  }

  for frame in 1..=9 {
    expect test_tabs.becomes_true(2s, () => tab.texts(css("dialog .counter")) == ["{frame} / 9"])
    expect arm_points_up_and_back(tab, "dialog")
  }

  for target in ["Save clip", "Animate", "Go to Stretch by Reach to Stretch"] { tab.click(target) }
  for frame in 1..=9 {
    tab.type("Frame", "{frame}")
    expect arm_points_up_and_back(tab, ".player")
  }
}

test "a clip whose name is blanked is named for its poses, and keeps its place and its ticks" {
  tab = open_tab("/")
  for target in ["Clips", "Edit Duck"] { tab.click(target) }
  tab.type("Name", "   ")
  tab.type("Frame count", "1,000")
  tab.click("Save clip")
  expect tab.is_visible("A clip has from 2 to 999 frames, counting both of its poses.")
  tab.type("Frame count", " 12 ")
  tab.click("Save clip")
  expect tab.is_visible("Saved Stand to Crouch.")
  expect tab.texts(css("tbody tr:nth-child(2) td"))[..6]
    == ["Stand to Crouch", "Stand, facing right", "Crouch, facing right", "12", "Yes", "Yes"]
}
