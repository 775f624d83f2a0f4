import test_tabs { css, open_tab }
import ./steps { route_in, strip, type_hold }

with test_tabs

const verdict = css(".verdict")
const outcome = css(".outcome span")

test "a route is shown with its sum, and can replace the trail" {
  tab = open_tab("/")
  tab.type("Frames", "9")
  tab.type("Ending on", "Sit")
  expect tab.texts(css(".route .move-name")) == ["Duck", "Sit down"]
  expect tab.texts(css(".route small")) == ["4", "6"]
  expect tab.texts(verdict) == ["10 − 1 shared = 9 frames, ending on Sit, facing right."]
  tab.click("Replace trail")
  expect tab.texts(css(".frame-number")) == ["1", "4", "9"]
}

test "a route that's added shares its first frame with the trail" {
  tab = open_tab("/")
  tab.click("Add to trail")
  expect tab.texts(css(".total")) == ["84 frames · 7.0 s"]
}

fn ask_for_stand(tab: test_tabs.BrowserTab, frames: Int, facing: Facing) {
  tab.type("Frames", "{frames}")
  tab.type("Ending on", "Stand")
  tab.type("Facing", facing.name)
}

test "a route back to its start says how often it loops, and where the trail would end" {
  tab = open_tab("/")
  ask_for_stand(tab, 25, :right)
  expect tab.texts(outcome)
    == ["Loops every 24 frames", "If added, your trail would end on frame 61."]
  tab.click("Add to trail")
  expect tab.texts(css(".total, .trail .badge")) == ["61 frames · 5.1 s", "Loops every 60 frames"]
  expect tab.texts(outcome)
    == ["Loops every 24 frames", "If added, your trail would end on frame 85."]

  tab.type("Frames", "24")
  expect tab.texts(verdict) == ["No route lasts exactly 24 frames."] and tab.count(outcome) == 0
  expect tab.texts(css(".finder footer button")) == ["Try 23 frames", "Try 25 frames"]
}

test "a route that ends facing the other way doesn't loop, even if the trail then would" {
  tab = open_tab("/")
  ask_for_stand(tab, 4, :left)
  expect tab.texts(css(".route .move-name")) == ["Turn"]
  expect tab.texts(outcome) == ["If added, your trail would end on frame 40."]
  tab.click("Add to trail")
  expect tab.texts(css(".total, .trail .badge")) == ["40 frames · 3.3 s"]
  ask_for_stand(tab, 4, :right)
  expect tab.texts(outcome) == ["If added, your trail would end on frame 43."]
}

test "what the longest loop comes to fits a phone" {
  set_time_limit(2m)
  tab = open_tab("/")
  tab.resize(320, 740)
  ask_for_stand(tab, 1439, :right)
  tab.click("Add to trail")
  expect tab.texts(outcome)
    == ["Loops every 1,438 frames", "If added, your trail would end on frame 2,913."]
  expect tab.is_visible("Loops every 1,474 frames")
  expect not tab.overflows_horizontally(css("html, .outcome, .trail > header, .badge"))
}

test "every shuffle lasts as long as was asked" {
  tab = open_tab("/")
  var seen = Set<List<Text>>()
  for _ in 0..6 {
    lengths = tab.texts(css(".route small")).filter_map(text => text.to_int())
    expect lengths.sum() - (lengths.size - 1) == 48
    seen.add(tab.texts(css(".route .move-name")))
    tab.click("Shuffle")
  }

  expect seen.size > 3
}

test "when no route fits, the nearest lengths are offered" {
  tab = open_tab("/")
  tab.type("Frames", "10")
  tab.type("Ending on", "Sit")
  expect tab.texts(verdict) == ["No route lasts exactly 10 frames."]
  expect tab.texts(css(".finder footer button")) == ["Try 9 frames", "Try 15 frames"]
  tab.click("Try 15 frames")
  expect tab.value("Frames") == "15" and tab.is_visible("Add to trail")
}

test "the nearest lengths are offered even when they're far off" {
  tab = open_tab("/")
  tab.click("Go to Nap by Duck → Sit down → Doze off")
  tab.click("Add a clip to Stand")
  tab.type("To", "Nap")
  tab.type("Frame count", "400")
  tab.click("Save clip")
  tab.type("Frames", "1000")
  expect tab.texts(css(".finder footer button")) == ["Try 799 frames", "Try 1,198 frames"]
  tab.click("Try 1,198 frames")
  expect tab.texts(verdict) == ["1200 − 2 shared = 1,198 frames, ending on Nap, facing right."]
}

test "a route turns round to end facing the way that was asked" {
  tab = open_tab("/")
  tab.type("Frames", "8")
  tab.type("Ending on", "High kick")
  tab.type("Facing", "left")
  expect tab.texts(css(".route .move-name")) == ["Turn", "Kick"]
  expect tab.count(css(`.route [aria-label="mirrored"]`)) == 1

  // The wave can't be mirrored.
  tab.type("Ending on", "Wave")
  expect tab.texts(verdict) == ["No route of up to 1,440 frames leads there from here."]
}

test "a dead end has no route, and says why" {
  tab = open_tab("/")
  tab.click("Go to Nap by Duck → Sit down → Doze off")
  expect tab.texts(verdict) == ["No clip starts here, so there's no route of any length."]
}

test "a length that can't be used gets a sentence, and no route" {
  tab = open_tab("/")
  for typed in ["", "0", "-3", "2.5", "many", "1441", "99999999999999999999"] {
    tab.type("Frames", typed)
    expect tab.texts(verdict) == ["Enter a whole number of frames, from 1 to 1440."]
    expect not tab.is_visible("Add to trail")
  }

  tab.type("Frames", "1")
  expect tab.texts(verdict) == ["One frame is just the pose that you're in."]
}

test "a new pose doesn't become the ending in place of one that was deleted" {
  tab = open_tab("/")
  tab.type("Ending on", "Disco down")
  for target in ["Poses", "Delete Disco down", "New pose"] { tab.click(target) }
  tab.type("Name", "Bow")
  tab.click("Save pose")
  tab.click("Animate")
  expect tab.value("Ending on") == "" and tab.is_visible("Add to trail")
}

// Nothing there takes the focus, so only a mouse could get the rest of a name from its tooltip.
test "a clip's whole name shows in the route and on the trail, however long it is" {
  set_time_limit(2m)
  name = each("The big slow wind-up into the disco", "W".repeat(40))
  width = each(1280, 360)
  tab = open_tab("/")
  tab.resize(width, 800)
  tab.click("Add a clip to Disco up")
  tab.type("Name", name)
  tab.click("Save clip")
  tab.click("Dismiss")  // On a phone, the toast covers the route's buttons.
  tab.type("Frames", "6")
  tab.type("Ending on", "Disco up")
  expect tab.texts(css(".route .move-name")) == [name]
  expect not tab.overflows_horizontally(css(".route, .route .move-name span"))
  tab.click("Replace trail")
  expect tab.texts(css(".span .move-name")) == [name]
  expect not tab.overflows_horizontally(css("html, .span, .span .move-name span"))
}

test "with holds allowed, a route holds the least that it can" {
  tab = open_tab("/")
  ask_for_stand(tab, 24, :right)
  expect not tab.is_checked("Allow holds")
  expect tab.texts(css(".finder footer button")) == ["Try 23 frames", "Try 25 frames"]
  tab.click("Allow holds")
  expect tab.has_text(verdict, "shared + 1 held = 24 frames, ending on Stand, facing right.")
  expect tab.texts(outcome)
    == ["Loops every 23 frames", "If added, your trail would end on frame 60."]

  tab.type("Frames", "8")
  tab.type("Ending on", "Wave")
  expect route_in(tab, ".finder") == ["Hold Stand for 2", "Say hi"]
  expect tab.texts(verdict) == ["6 + 2 held = 8 frames, ending on Wave, facing right."]
  tab.click("Replace trail")
  expect strip(tab) == "1–3, 8"
}

test "a route's first frame is the trail's last, and its hold adds to the one that's there" {
  tab = open_tab("/")
  type_hold(tab, "Stand", 37, "999")
  tab.type("Frames", "8")
  tab.type("Ending on", "Wave")
  tab.click("Allow holds")
  tab.click("Add to trail")
  tab.reload()
  expect strip(tab).ends_with("37–1038, 1043")
  expect tab.value("Extra frames to hold Stand on frame 37") == "1001"
}

test "the nearest lengths follow the tick, and a hold alone is no route" {
  tab = open_tab("/")
  for target in ["Poses", "Edit Stand", "Can be held", "Save pose", "Animate"] { tab.click(target) }
  tab.type("Frames", "10")
  tab.type("Ending on", "Wave")
  expect tab.texts(css(".finder footer button")) == ["Try 6 frames", "Try 12 frames"]

  // Crouch can be held, and Duck there and back takes 6 more than the wave alone.
  tab.type("Frames", "13")
  expect tab.texts(css(".finder footer button")) == ["Try 12 frames", "Try 14 frames"]
  tab.click("Allow holds")
  expect route_in(tab, ".finder") == ["Duck", "Hold Crouch for 1", "Duck (reversed)", "Say hi"]

  tab.click("Go to Crouch by Duck")
  tab.type("Ending on", "Crouch")
  tab.type("Frames", "3")
  expect tab.texts(css(".finder footer button")) == ["Try 7 frames"]
  tab.type("Ending on", "Sit")
  tab.type("Frames", "1")
  expect tab.texts(css(".finder footer button")) == ["Try 6 frames"]
}

test "allowing holds changes no route that needs none" {
  tab = open_tab("/")
  unheld = route_in(tab, ".finder")
  tab.click("Allow holds")
  expect route_in(tab, ".finder") == unheld
}

test "a route's length may have a comma that marks the thousands, and no other" {
  set_time_limit(2m)
  tab = open_tab("/")
  tab.type("Frames", "1200")
  plain = tab.texts(css(".finder"))
  for typed in ["1,441", "1,44", "14,40", "4,8", ",48"] {
    tab.type("Frames", typed)
    expect tab.is_visible("Enter a whole number of frames, from 1 to 1440.")
  }

  tab.type("Frames", "1,200")
  expect tab.is_visible("Replace trail") and tab.texts(css(".finder")) == plain
}

test "a route of one clip has no sum to show" {
  tab = open_tab("/")
  tab.type("Frames", "6")
  tab.type("Ending on", "Wave")
  expect tab.texts(verdict) == ["Exactly 6 frames, ending on Wave, facing right."]
  expect tab.texts(outcome) == ["If added, your trail would end on frame 42."]
}
