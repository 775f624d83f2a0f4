import json
import test_tabs { css, open_tab, wait }
import ./rules/clips { Clip }
import ./rules/fixtures { clip, right }
import ./rules/samples
import ./rules/sketchbook { Pose }
import ./views/steps {
  open_after_earlier_version, open_with, reload_with, storage_key, stored_text,
}

with test_tabs

const total = css(".total")

test "the README's first animation comes out as it says" {
  tab = open_tab("/")
  if each(false, true) {
    for target in ["Go to Stand by Turn", "Sketchbook", "Open the example", "Replace"] {
      tab.click(target)
    }
  }

  tab.click("Clear")
  tab.type("Frames", "24")
  tab.type("Ending on", "Nap")
  expect tab.is_visible("No route lasts exactly 24 frames.")
  expect tab.texts(css(".finder footer button")) == ["Try 19 frames", "Try 25 frames"]
  tab.click("Allow holds")
  expect steps.route_in(tab, ".finder")
    == ["Hold Stand for 4", "Duck", "Sit down", "Hold Sit for 1", "Doze off"]
  expect tab.texts(css(".route small")) == ["4", "6", "11"]
  expect tab.is_visible("21 − 2 shared + 5 held = 24 frames, ending on Nap, facing right.")
  tab.click("Add to trail")
  expect tab.texts(total) == ["24 frames · 2.0 s"] and steps.strip(tab) == "1–5, 8, 13–14, 24"
  tab.click("Save GIF")
  wait(1s)
  expect tab.is_visible("Saved a GIF of 24 frames.") and tab.downloads()[0].name == "animation.gif"
}

test "the trail is still there after a reload" {
  tab = open_tab("/")
  tab.click("Go to Wave by Say hi")
  tab.reload()
  expect tab.texts(total) == ["42 frames · 3.5 s"]
    and tab.is_visible("You're at Wave, facing right")
}

test "each change can be undone and redone" {
  tab = open_tab("/")
  expect tab.is_disabled("Undo") and tab.is_disabled("Redo")
  tab.click("Go to Jump by Duck → Spring")
  tab.click("Clear")
  tab.click("Undo")
  expect tab.texts(total) == ["43 frames · 3.6 s"]
  tab.click("Undo")
  expect tab.texts(total) == ["37 frames · 3.1 s"] and tab.is_disabled("Undo")
  tab.click("Redo")
  expect tab.is_visible("You're at Jump, facing right")
}

test "Undo goes back 100 changes" {
  set_time_limit(3m)
  tab = open_tab("/")
  tab.click("Pause")
  tab.click("Clear")
  for _ in 0..50 {
    tab.click("Start facing left")
    tab.click("Start facing right")
  }

  for _ in 0..100 { tab.click("Undo") }
  expect tab.is_disabled("Undo") and tab.texts(total) == ["1 frame · 0.1 s"]
}

test "a pose and a clip that are made after deletions replace nothing" {
  tab = open_tab("/")
  tab.click("Poses")
  tab.click("Delete Nap")
  tab.click("Delete Wave")
  tab.click("New pose")
  tab.type("Name", "Bow")
  tab.click("Save pose")
  expect tab.texts(css(".pose strong"))[9..] == ["Faceplant", "Disco up", "Disco down", "Bow"]
  tab.click("Clips")
  tab.click("New clip")
  tab.click("Save clip")
  expect tab.texts(css("tbody strong"))[13..] == ["Sit down", "Boogie", "Take five", "Stand to Bow"]
}

test "two tabs take turns on one trail, and neither can undo the other's work" {
  first = open_tab("/")
  second = open_tab("/")
  first.click("Go to Crouch by Duck")
  wait(100ms)
  second.click("Go to Jump by Spring")
  wait(100ms)
  expect first.texts(total) == ["43 frames · 3.6 s"] and second.texts(total) == first.texts(total)
  expect first.is_disabled("Undo") and not second.is_disabled("Undo")
}

test "a saved sketchbook that breaks a rule is set aside, and not lost" {
  tab = open_tab("/")
  tab.click("Go to Wave by Say hi")
  broken = stored_text(tab).replace(`"is_mirrored":false`, `"is_mirrored":true`)
  reload_with(tab, broken)
  expect tab.has_text(css(".alert"), "couldn't be read")
    and tab.texts(total) == ["37 frames · 3.1 s"]
  tab.click("Clear")
  expect tab.stored(:unsent, "sketchbook.unread") == broken
}

test "a sketchbook that an earlier version saved is carried on with" {
  tab = open_after_earlier_version(json.encode(samples.blank()))
  expect tab.texts(total) == ["1 frame · 0.1 s"] and tab.count(css(".alert")) == 0
  tab.click("Start facing left")
  tab.reload()
  expect tab.is_visible("You're at Stand, facing left") and tab.count(css(".card-inner")) == 0
}

test "what an earlier version saved is left alone if it can't be read" {
  tab = open_after_earlier_version("[1, 2]")
  expect tab.has_text(css(".alert"), "couldn't be read")
  tab.click("Clear")
  expect tab.count(css(".alert")) == 0 and tab.stored(:local, storage_key) == "[1, 2]"
}

test "the page goes on working when the browser has no room to save" {
  tab = open_tab("/")
  tab.set_storage_full(true)
  tab.click("Go to Wave by Say hi")
  expect tab.is_visible("You're at Wave, facing right")
  tab.click("Undo")
  expect tab.is_visible("You're at Stand, facing right")
}

test "the browser asks before a pose or a clip that's half made is left, and not otherwise" {
  (section, editor, save) =
    each(("Poses", "New pose", "Save pose"), ("Clips", "Edit Duck", "Save clip"))
  state = each("untouched", "changed", "saved", "canceled")
  tab = open_tab("/")
  tab.click(section)
  tab.click(editor)
  if state != "untouched" { tab.type("Name", "Bow") }
  if state == "saved" { tab.click(save) }
  if state == "canceled" { tab.click("Cancel") }
  tab.reload()
  expect tab.browser_messages() == if state == "changed" { ["Leave site?"] } else { [] }
}

test "the browser asks before work that it had no room for is left, until that has been saved" {
  has_room_again = each(false, true)
  tab = open_tab("/")
  tab.set_storage_full(true)
  tab.click("Go to Crouch by Duck")
  tab.set_storage_full(not has_room_again)
  tab.click("Go to Jump by Spring")
  tab.reload()
  expect tab.browser_messages() == if has_room_again { [] } else { ["Leave site?"] }
  expect tab.is_visible("You're at Jump, facing right") == has_room_again
}

test "every screen fits a phone" {
  tab = open_tab("/")
  tab.resize(360, 740)
  for name in ["Draw next", "Poses", "Clips", "Animate"] {
    tab.click(name)
    expect not tab.overflows_horizontally(css("html"))
  }
}

test "clicking and typing at random never breaks the page" {
  set_time_limit(3m)
  tab = open_tab("/")
  tab.run_random_steps(80)
}

// Each pose has three clips, and together they connect everything.
fn open_large_sketchbook(size: Int) -> test_tabs.BrowserTab {
  drawn = samples.example().poses
  var book = samples.blank()
  for id in 0..size {
    book.put_pose(Pose { id, name: "Pose number {id}", figure: drawn[id % drawn.size].figure })
  }

  for id in 0..3 * size {
    link = clip(id, right(id / 3), right((id / 3 + [1, 7, 16][id % 3]) % size), 3 + id % 11)
    book.put_clip(Clip { ..link, can_reverse: true, can_mirror: true })
  }

  open_with(book)
}

test "a hundred poses can be browsed, and routed for a whole minute" {
  set_time_limit(3m)
  tab = open_large_sketchbook(100)
  expect tab.count(css(".wheel button")) + tab.count(css(".also button")) == 100
  tab.type("Frames", "1440")
  tab.click("Replace trail")
  expect tab.texts(total) == ["1,440 frames · 120.0 s"]
  tab.click("Step back")
  tab.click("Draw next")
  expect tab.texts(css(".score")) == ["9,900 of 9,900 pairs are connected."]
}

test "a hundred poses can be routed through twenty beats, over a whole minute" {
  set_time_limit(3m)
  tab = open_large_sketchbook(100)
  tab.click("Beats")
  for i in 1..=20 { steps.add_beat(tab, "Pose number {37 * i % 100}", 72 * i) }
  tab.click("Add to trail, through the beats")
  expect tab.texts(total) == ["1,440 frames · 120.0 s"]
  expect Set.of(steps.statuses(tab)) == Set.of(["Hit"])
}

test "a whole minute of clips keeps its length and its ending when some give way to a hold" {
  set_time_limit(3m)
  tab = open_large_sketchbook(100)
  tab.type("Frames", "1440")
  tab.click("Replace trail")
  before = tab.texts(css(".frame-number"))
  offer = css("#strip li:has(.hold-until):not(li:has(.hold-until) ~ li) .hold-until")
  until = tab.texts(offer)[0].strip_prefix("Hold until frame ") else panic("it names a frame")
  tab.click(offer)
  after = tab.texts(css(".frame-number"))
  held = after.find_where(frames => frames.ends_with("–{until}")) else panic("nothing is held")
  expect before.starts_with(after[..held]) and before.ends_with(after[held + 1..])
  expect after.size < before.size and tab.texts(total) == ["1,440 frames · 120.0 s"]
}

test "a button that's only an icon says what it does" {
  tab = open_tab("/")
  tab.hover("Onion skin")
  wait(1s)
  expect tab.texts(css("[role=tooltip]")) == ["Onion skin"]
}
