import json
import test_tabs { BrowserTab, css, open_tab }
import ../rules/fixtures { as_drawn, clip, example_id, trail_of }
import ../rules/samples
import ../views/steps { open_beats, open_with, save_elsewhere, statuses, stored, strip, type_hold }

with test_tabs

fn with_bow(take theirs: Sketchbook) -> Sketchbook {
  theirs.save_pose(none, "Bow", Figure {}, 99)
  theirs
}

test "Undo doesn't erase a pose that this tab hadn't heard of" {
  tab = open_tab("/")
  tab.click("Go to Crouch by Duck")
  save_elsewhere(tab, with_bow(stored(tab)))
  tab.click("Undo")
  expect stored(tab).poses.size == 15
}

test "Undo doesn't erase a pose that was saved elsewhere while this tab had no room" {
  tab = open_tab("/")
  tab.set_storage_full(true)
  tab.click("Go to Crouch by Duck")
  tab.set_storage_full(false)
  save_elsewhere(tab, with_bow(stored(tab)), is_heard: true)
  tab.click("Undo")
  expect stored(tab).poses.size == 15
}

test "catching up doesn't drop the work that this tab had no room for" {
  tab = open_tab("/")
  tab.set_storage_full(true)
  tab.click("Go to Crouch by Duck")
  tab.click("Dismiss")
  tab.set_storage_full(false)
  save_elsewhere(tab, with_bow(stored(tab)))
  tab.click("Go to Jump by Spring")
  expect tab.is_visible("You're at Jump, facing right") and stored(tab).poses.size == 15
  tab.reload()
  expect tab.browser_messages() == ["Leave site?"]
}

test "a clip isn't said to be saved when its pose has gone, unknown to this tab" {
  tab = open_tab("/")
  tab.click("Add a clip to Disco up")
  var theirs = stored(tab)
  theirs.remove_pose(example_id("Disco up"))
  save_elsewhere(tab, theirs)
  tab.click("Save clip")
  expect tab.is_visible("One of these poses has been deleted. Choose another.")
}

test "nothing is held until a frame that another tab has moved, unknown to this one" {
  tab = open_tab("/")
  var theirs = stored(tab)
  theirs.set_hold(1, 2)
  save_elsewhere(tab, theirs)
  tab.click("Hold until frame 11")
  expect tab.is_visible("Your sketchbook has changed, so that hold no longer fits.")
  expect stored(tab) == theirs and tab.is_visible("Hold until frame 13")
}

type Step = undo | redo | step_back | cut | hold | pick | delete_pose | delete_clip | edit_clip

fn take_step(tab: BrowserTab, step: Step) {
  match step {
    :undo => tab.press("ctrl+z")
    :redo => tab.press("ctrl+shift+z")
    :step_back => tab.click("Step back")
    :cut => tab.click("Cut the trail after frame 6")
    :hold => tab.click("Hold until frame 11")
    :pick => tab.click("Go to Jump by Spring")
    :delete_pose => for target in ["Poses", "Delete Nap"] { tab.click(target) }
    :delete_clip => for target in ["Clips", "Delete Trip"] { tab.click(target) }
    :edit_clip => for target in ["Clips", "Edit Doze off", "Can be reversed", "Save clip"] {
      tab.click(target)
    }
  }
}

// What's saved when the step follows another tab's save. Undo has to take back that step alone.
fn outcome_of(step: Step, is_heard: Bool) -> Sketchbook {
  tab = open_tab("/", browser: if is_heard { "up to date" } else { "behind" })

  // This leaves something to undo and something to redo.
  for target in ["Pause", "Go to Crouch by Duck", "Clear", "Undo"] { tab.click(target) }

  // The other tab draws a pose, and a clip that it adds to the trail.
  var theirs = with_bow(stored(tab))
  bob = clip(99, theirs.trail.end(), theirs.trail.end(), 3)
  expect theirs.put_clip(bob) and theirs.extend_trail(trail_of(as_drawn(bob)))
  save_elsewhere(tab, theirs, is_heard: is_heard)

  take_step(tab, step)
  after_step = stored(tab)
  take_step(tab, :undo)
  expect stored(tab) == theirs
  after_step
}

test "a tab that's behind saves just what one that's up to date would" {
  set_time_limit(2m)
  step = each(Step.all)
  expect outcome_of(step, false) == outcome_of(step, true)
}

// Makes a pose and a clip, and gives their ids.
fn make_both(tab: BrowserTab, name: Str) -> (Int?, Int?) {
  for (section, kind) in [("Poses", "pose"), ("Clips", "clip")] {
    tab.click(section)
    tab.click("New {kind}")
    tab.type("Name", name)
    tab.click("Save {kind}")
  }

  (stored(tab).poses.keys().last(), stored(tab).clips.keys().last())
}

const removals: List<List<Text>> = [
  ["Poses", "Delete Bow"],
  ["Undo", "Undo"],
  ["Sketchbook", "Open the example", "Replace"],
]

// An editor, a field or another tab may still be holding the old id.
test "an id never names anything else, however its pose or clip went" {
  set_time_limit(2m)
  removal = each(removals)
  is_in_other_tab = each(false, true)
  tab = open_tab("/")
  (pose_id, clip_id) = make_both(tab, "Bow")
  for target in removal { tab.click(target) }
  expect stored(tab) == samples.example()

  (next_pose_id, next_clip_id) =
    make_both(if is_in_other_tab { open_tab("/") } else { tab }, "Shrug")
  expect next_pose_id != pose_id and next_clip_id != clip_id
}

// What the page has said since this was last asked.
fn take_messages(tab: BrowserTab) -> List<Text> {
  said = tab.texts(css("[data-kind]")).map(toast => toast.replace(" ×", ""))
  for _ in said { tab.click(css("[data-kind]:last-child button")) }
  said
}

fn edit_clip(tab: BrowserTab, name: Str, field: Str, typed: Str) {
  for target in ["Clips", "Edit {name}"] { tab.click(target) }
  tab.type(field, typed)
  for target in ["Save clip", "Animate"] { tab.click(target) }
}

fn open_three_hits() -> BrowserTab { open_beats([("Wave", 6), ("Run", 18), ("Hero landing", 30)]) }

test "retiming a clip says how many beats are now missed, if any are" {
  tab = open_three_hits()
  edit_clip(tab, "Speed up", "Frame count", "5")
  expect strip(tab) == "1, 6, 11, 15, 19, 31, 38"
  expect take_messages(tab) == ["Saved Speed up. 2 beats are now missed."]
  tab.click("Undo")
  expect statuses(tab) == ["Hit", "Hit", "Hit"]
  edit_clip(tab, "Rise", "Frame count", "9")
  expect statuses(tab) == ["Hit", "Hit", "Hit"] and take_messages(tab) == ["Saved Rise."]
}

test "a typed hold says so too, but not of a beat that was missed already, or is now ahead" {
  tab = open_three_hits()
  type_hold(tab, "Run", 18, "2")
  expect strip(tab) == "1, 6, 11, 15, 18–20, 32, 39"
  expect take_messages(tab) == ["1 beat is now missed."]
  type_hold(tab, "Run", 18, "3")
  tab.click("Cut the trail after frame 15")
  expect statuses(tab) == ["Hit", "Ahead", "Ahead"] and take_messages(tab) == []
}

// Each kind of change, and whether the page has to tell of the beats that it costs.
table Change    | is_told: Bool {
  retime_clip   | true
  redirect_clip | true
  delete_clip   | true
  delete_pose   | true
  type_hold     | true
  hold_until    | true
  replace_trail | true
  add_route     | true
  cut           | true
  change_beat   | false
  open_file     | false
  other_tab     | false
}

fn make(tab: BrowserTab, kind: Change) {
  var delayed = stored(tab)
  delayed.set_hold(0, 1)
  match kind {
    :retime_clip => edit_clip(tab, "Say hi", "Frame count", "5")
    :redirect_clip => edit_clip(tab, "Speed up", "To", "Jump")
    :delete_clip => for target in ["Clips", "Delete Speed up"] { tab.click(target) }
    :delete_pose => for target in ["Poses", "Delete Run"] { tab.click(target) }
    :type_hold => type_hold(tab, "Stand", 11, "3")
    :hold_until => tab.click("Hold until frame 11")
    :replace_trail => tab.click("Replace trail")
    :add_route => tab.click(css(".finder .primary"))
    :cut => tab.click("Cut the trail after frame 11")
    :change_beat => {
      tab.click("Change Run on 18")
      tab.type("Pose", "Nap")
      tab.click("Save beat")
    }
    :open_file => {
      tab.add_file("delayed.json", "application/json", json.encode(delayed).bytes)
      tab.click("Sketchbook")
      tab.type(css("input[type=file]"), "delayed.json")
      tab.click("Replace")
    }
    :other_tab => save_elsewhere(tab, delayed, is_heard: true)
  }
}

// The number in each sentence that the page has said about missed beats.
fn take_missed_counts(tab: BrowserTab) -> List<Int?> {
  sentences = take_messages(tab).join(" ")
  sentences.split('.')
    .list()
    .filter(it => it.contains("missed"))
    .map(it => it.trim().cut(' ').0.to_int())
}

test "whatever she changes, the page tells once of just the beats that went from Hit to Missed" {
  set_time_limit(2m)
  kind = each(Change.all)
  var before = samples.example()

  // There's a beat on each key drawing, one that's missed and one that's ahead.
  for (name, frame) in [
    ("Wave", 6), ("Stand", 11), ("Stride", 15), ("Run", 18), ("Hero landing", 30), ("Stand", 37),
    ("Run", 20), ("Wave", 38),
  ] {
    expect before.save_beat(none, Beat { frame, pose: example_id(name) }) is none
  }

  tab = open_with(before)
  tab.click("Beats")
  make(tab, kind)
  after = stored(tab)
  lost = after.beats.count((frame, beat) => {
    before.beats[frame].status(before.trail) == :hit and beat.status(after.trail) == :missed
  })

  expect after != before and (kind.is_told or lost > 0)
  expect take_missed_counts(tab) == if kind.is_told and lost > 0 { [some(lost)] } else { [] }
  for step in [Step.undo, :redo] { take_step(tab, step) }
  expect take_messages(tab) == [] and stored(tab) == after
}

test "one message tells of both a cut and a missed beat" {
  tab = open_three_hits()
  edit_clip(tab, "Speed up", "To", "Jump")
  cut = "Your trail no longer joined up, so it now stops at frame 18."
  expect take_messages(tab) == ["Saved Speed up. {cut} 1 beat is now missed."]
  expect statuses(tab) == ["Hit", "Missed", "Ahead"]
}

test "a beat that another tab has cost her isn't counted, though this one hadn't heard" {
  tab = open_three_hits()
  var theirs = stored(tab)
  theirs.set_hold(4, 2)
  save_elsewhere(tab, theirs)
  type_hold(tab, "Stride", 15, "1")
  expect statuses(tab) == ["Hit", "Missed", "Missed"]
  expect take_messages(tab) == ["1 beat is now missed."]
}

test "deleting the trail's first pose starts it afresh, and one Undo brings everything back" {
  tab = open_beats([("Wave", 6), ("Stand", 11), ("Run", 18)])
  badge = css(".planners [role=tab] .badge")
  expect tab.texts(badge) == ["3"]
  for target in ["Poses", "Delete Stand", "Animate"] { tab.click(target) }
  cut = "Your trail no longer joined up, so it now stops at frame 1."
  expect take_messages(tab) == ["Deleted Stand and its 8 clips. Its 1 beat went too. {cut}"]
  expect strip(tab) == "1" and tab.is_visible("Show frame 1: Stride, facing right")
  expect tab.texts(badge) == ["2"] and statuses(tab) == ["Ahead", "Ahead"]
  tab.click("Undo")
  expect strip(tab) == "1, 6, 11, 15, 18, 30, 37" and statuses(tab) == ["Hit", "Hit", "Hit"]
}
