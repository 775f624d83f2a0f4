import test_tabs { BrowserTab, css }
import ./steps {
  add_beat, listed_beats, open_beats, open_beats_after_clear, route_in, save_elsewhere, statuses,
  stored, strip, type_hold,
}

with test_tabs

const verdict = css(".beat-route p")
const offers = css(".beat-route footer button")
const add_to_trail = "Add to trail, through the beats"

fn route(tab: BrowserTab) -> List<Text> { route_in(tab, ".beat-route") }

fn change_beat(tab: BrowserTab, name: Str, field: Str, typed: Str) {
  tab.click("Change {name}")
  tab.type(field, typed)
  tab.click("Save beat")
}

test "however it's shuffled, a route holds the least, and then hits every beat" {
  set_time_limit(2m)
  tab = open_beats_after_clear([("High kick", 24), ("Hero landing", 48), ("Wave", 72)])
  var seen = Set<List<Text>>()
  for _ in 0..8 {
    tab.click("Shuffle the beats' route")
    expect tab.texts(verdict) == ["It holds 2 frames in all, and ends on frame 72."]
    holds = tab.texts(css(".beat-route .held"))
    expect holds.sum(hold => hold.cut_last(' ').1?.to_int() else 0) == 2
    expect not holds.any(hold => ["Stride", "Run", "Jump"].any(pose => hold.contains(pose)))
    seen.add(tab.texts(css(".beat-route li")))
  }

  expect seen.size > 3
  tab.click(add_to_trail)
  expect tab.texts(css(".total")) == ["72 frames · 6.0 s"]
    and statuses(tab) == ["Hit", "Hit", "Hit"]
  expect tab.texts(verdict) == ["No beat is ahead. Add one after frame 72, or cut the trail."]

  held = tab.value("Extra frames to hold Stand on frame 1").to_int() else panic("it's a number")
  type_hold(tab, "Stand", 1, "{held + 1}")
  expect statuses(tab) == ["Missed", "Missed", "Missed"]
}

test "a later beat changes the way to an earlier one" {
  tab = open_beats_after_clear([("Crouch", 7)])
  expect route(tab) == ["Turn", "Duck (mirrored)"]
  expect tab.texts(verdict) == ["It holds no frames in all, and ends on frame 7."]
  add_beat(tab, "Wave", 15)
  expect route(tab) == ["Hold Stand for 3", "Duck", "Duck (reversed)", "Say hi"]
  change_beat(tab, "Wave on 15", "On frame", "18")
  expect route(tab)
    == ["Turn", "Duck (mirrored)", "Duck (reversed and mirrored)", "Turn (reversed)", "Say hi"]
  add_beat(tab, "Sit", 7)
  expect tab.is_visible("There's already a beat on frame 7.")
}

test "a route keeps to a beat's facing" {
  tab = open_beats_after_clear([("Crouch", 7)])
  change_beat(tab, "Crouch on 7", "Facing on the beat", "right")
  expect route(tab) == ["Hold Stand for 3", "Duck"]
}

test "a pose that can't be held is held only by hand" {
  tab = open_beats_after_clear([("Run", 9)])
  expect route(tab) == ["Hold Stand for 1", "Step off", "Speed up"]
  for target in ["Poses", "Edit Stand", "Can be held", "Save pose", "Animate"] { tab.click(target) }
  expect tab.texts(verdict) == ["There's no route. Run on 9 can't be hit."]
  expect tab.texts(offers) == ["Move it to frame 8", "Move it to frame 11"]
  type_hold(tab, "Stand", 1, "1")
  expect strip(tab) == "1–2" and route(tab) == ["Step off", "Speed up"]
  tab.click(add_to_trail)
  expect strip(tab) == "1–2, 6, 9"
}

test "the first beat that can't be hit is named, with the frames that would do" {
  tab = open_beats_after_clear([("High kick", 6), ("Wave", 12), ("Stand", 24)])
  expect tab.texts(verdict)
    == ["There's no route. Wave on 12 can't be hit together with the beats before it."]
  expect tab.texts(offers) == ["Move it to frame 15"]
  tab.click("Move it to frame 15")
  expect listed_beats(tab)
    == ["6 High kick, either way", "15 Wave, either way", "24 Stand, either way"]
  expect tab.texts(verdict) == ["It holds 2 frames in all, and ends on frame 24."]
  change_beat(tab, "Wave on 15", "Pose", "Disco up")
  expect tab.has_text(verdict, "Disco up on 15 can't be hit") and tab.count(offers) == 0
  expect tab.has_text(verdict, "No frame from 7 to 23 would do.")
}

test "a frame is offered only between the beats on either side" {
  tab = open_beats_after_clear([("High kick", 6), ("Wave", 12), ("Stand", 15)])
  expect tab.has_text(verdict, "No frame from 7 to 14 would do.") and tab.count(offers) == 0
  add_beat(tab, "Run", 7)
  add_beat(tab, "Run", 8)
  expect tab.has_text(verdict, "No frame would do, as there's no room to move it.")
}

test "a route goes on from a held drawing, and one Undo brings back a pose with its beat" {
  tab = open_beats([("Run", 18), ("Hero landing", 31), ("Wave", 48)])
  type_hold(tab, "Stand", 37, "4")
  expect strip(tab).ends_with("30, 37–41") and route(tab) == ["Hold Stand for 2", "Say hi"]
  tab.click(add_to_trail)
  expect strip(tab).ends_with("30, 37–43, 48") and statuses(tab) == ["Hit", "Missed", "Hit"]
  expect tab.texts(css(".counter")) == ["41 / 48"]

  for target in ["Poses", "Delete Wave", "Animate"] { tab.click(target) }
  expect strip(tab) == "1" and statuses(tab) == ["Ahead", "Ahead"]
  tab.click("Undo")
  expect strip(tab).ends_with("30, 37–43, 48") and statuses(tab) == ["Hit", "Missed", "Hit"]
}

test "a route isn't added if it would miss, after a change that this tab hadn't heard of" {
  tab = open_beats_after_clear([("Run", 9)])
  var theirs = stored(tab)
  theirs.set_hold(0, 1)
  save_elsewhere(tab, theirs)
  tab.click(add_to_trail)
  expect tab.is_visible("Your sketchbook has changed, so that route no longer fits.")
  expect strip(tab) == "1–2" and route(tab) == ["Step off", "Speed up"]
}

test "clicking and typing at random among the beats never breaks the page" {
  set_time_limit(3m)
  tab = open_beats_after_clear([("High kick", 6), ("Wave", 12), ("Stand", 24)])
  tab.run_random_steps(60)
}
