import test_tabs { css, role, wait }
import ../rules/fixtures { example_id, example_pose }
import ../rules/samples
import ../rules/sketchbook { Pose }
import ./steps {
  add_beat, listed_beats, open_beats, open_beats_after_clear, open_with, save_elsewhere, statuses,
  type_hold,
}

with test_tabs

test "beats are listed in frame order, and each says how the trail meets it" {
  tab = open_beats([("Wave", 48), ("Run", 18), ("Hero landing", 31)])
  expect listed_beats(tab)
    == ["18 Run, either way", "31 Hero landing, either way", "48 Wave, either way"]
  expect statuses(tab) == ["Hit", "Missed", "Ahead"]

  // Arriving early and holding doesn't count.
  type_hold(tab, "Hero landing", 30, "1")
  expect statuses(tab) == ["Hit", "Missed", "Ahead"]
  type_hold(tab, "Run", 18, "1")
  expect statuses(tab) == ["Hit", "Hit", "Ahead"]
  tab.click("Clear")
  expect statuses(tab) == ["Ahead", "Ahead", "Ahead"]
}

test "a beat can be changed and removed, which Undo and a reload both cover" {
  tab = open_beats([("Run", 18), ("Wave", 48)])
  tab.click("Change Run on 18")
  tab.type("Facing on the beat", "left")
  tab.click("Save beat")
  expect statuses(tab) == ["Missed", "Ahead"]
  tab.click("Change Wave on 48")
  tab.type("On frame", "6")
  tab.click("Save beat")
  expect listed_beats(tab) == ["6 Wave, either way", "18 Run, facing left"]
  tab.click("Remove Run on 18")
  expect listed_beats(tab) == ["6 Wave, either way"]
  tab.click("Undo")
  tab.reload()
  tab.click("Beats")
  expect listed_beats(tab) == ["6 Wave, either way", "18 Run, facing left"]
}

test "a second beat on a frame is refused, whether it's added or moved there" {
  tab = open_beats_after_clear([("Crouch", 7), ("Wave", 15), ("Sit", 7)])
  expect tab.texts(role(:alert)) == ["There's already a beat on frame 7."]
  tab.click("Change Wave on 15")
  tab.type("On frame", "7")
  tab.click("Save beat")
  expect tab.texts(role(:alert)) == ["There's already a beat on frame 7."]
  tab.click("Cancel")
  expect listed_beats(tab) == ["7 Crouch, either way", "15 Wave, either way"]
    and tab.is_visible("Add beat")
}

test "a beat's frame is from 2 to 1,440" {
  tab = open_beats_after_clear([("Run", 2), ("Run", 1440)])
  for typed in ["", "1", "1441", "-7", "2.5", "soon"] {
    tab.type("On frame", typed)
    tab.click("Add beat")
    expect tab.texts(role(:alert)) == ["A beat's frame is a whole number, from 2 to 1,440."]
  }

  expect listed_beats(tab) == ["2 Run, either way", "1440 Run, either way"]
}

test "the keys add one beat after another, and change one" {
  tab = open_beats_after_clear([])
  for frame in ["9", "20"] {
    tab.type("On frame", frame)
    tab.press("enter")
    expect tab.is_focused("On frame") and tab.value("On frame") == ""
  }

  tab.press_in("Change Stand on 9", "enter")
  expect tab.is_focused("On frame") and tab.value("On frame") == "9"
  tab.type("On frame", "30")
  tab.press("enter")
  expect listed_beats(tab) == ["20 Stand, either way", "30 Stand, either way"]
}

test "deleting a pose removes its beats, and says so" {
  tab = open_beats_after_clear([("Run", 18), ("Nap", 30), ("Nap", 40)])
  for target in ["Change Nap on 30", "Poses", "Delete Nap", "Animate"] { tab.click(target) }
  expect tab.is_visible("Deleted Nap and its 1 clip. Its 2 beats went too.")
  expect listed_beats(tab) == ["18 Run, either way"] and tab.is_visible("Add beat")
}

fn open_twenty_beats() -> test_tabs.BrowserTab {
  var book = samples.example()
  book.put_pose(Pose { ..example_pose("Hero landing"), name: "W".repeat(40) })
  for i in 1..=20 {
    name = ["Wave", "Hero landing", "Run"][i % 3]
    expect book.save_beat(none, Beat { frame: 72 * i, pose: example_id(name) }) is none
  }

  tab = open_with(book)
  tab.click("Beats")
  tab
}

test "twenty beats and their route fit a phone" {
  set_time_limit(2m)
  tab = open_twenty_beats()
  tab.resize(320, 740)
  expect not tab.overflows_horizontally(css("html, .beats form, .beat-route, .route"))
  for control in ["Add beat", "Change Run on 144", "Remove Run on 144"] {
    box = tab.bounding_box(control)
    expect box.x > 0.0 and box.x + box.width < 312.0
  }
}

test "twenty beats leave the player and the trail in sight on a laptop" {
  set_time_limit(2m)
  tab = open_twenty_beats()
  tab.resize(1280, 800)
  for panel in [css(".player"), css(".trail")] {
    box = tab.bounding_box(panel)
    expect box.y > 0.0 and box.y + box.height <= 800.0
  }
}

test "the Tab key gets to the last of twenty beats" {
  set_time_limit(2m)
  tab = open_twenty_beats()
  tab.focus("Remove Run on 144")
  for _ in 0..2 * 18 {
    tab.press("tab")
    wait(50ms)
  }

  expect tab.is_focused(role(:button, "Remove Run on 1440"))
}

test "two tabs can't both put a beat on one frame, even if one hasn't heard of the other's" {
  tab = open_beats_after_clear([])
  var theirs = samples.example()
  expect theirs.save_beat(none, Beat { frame: 7, pose: example_id("Crouch") }) is none
  save_elsewhere(tab, theirs)
  add_beat(tab, "Wave", 7)
  expect tab.texts(role(:alert)) == ["There's already a beat on frame 7."]
  expect listed_beats(tab) == ["7 Crouch, either way"]
}

test "a beat's frame may have a comma that marks the thousands, and no other" {
  tab = open_beats_after_clear([])
  for typed in ["1,441", "1,44", "14,40", "4,8", ",48", "1,440"] {
    tab.type("On frame", typed)
    tab.click("Add beat")
    expect tab.is_visible("A beat's frame is a whole number, from 2 to 1,440.")
      == (typed != "1,440")
  }

  expect listed_beats(tab) == ["1440 Stand, either way"]
}
