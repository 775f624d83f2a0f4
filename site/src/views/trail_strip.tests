import test_tabs { BrowserTab, css, open_tab, wait }
import ./steps { open_beats, open_with_holds, statuses, strip, type_hold }

with test_tabs

const loops = css(".trail .badge")

test "the strip numbers each key drawing, and counts a join once" {
  tab = open_tab("/")
  expect tab.texts(css(".span .move-name"))
    == ["Say hi", "Say hi", "Step off", "Speed up", "Front flip", "Rise"]
  expect tab.texts(css(".span small"))
    == ["6 frames", "6 frames", "5 frames", "4 frames", "13 frames", "8 frames"]
  expect tab.texts(css(".frame-number")) == ["1", "6", "11", "15", "18", "30", "37"]
  expect tab.texts(css(".total")) == ["37 frames · 3.1 s"]
    and tab.texts(loops) == ["Loops every 36 frames"]
  expect tab.count(css(`.span [aria-label="reversed"]`)) == 1
}

test "a key drawing shows its frame, and the clip that's playing is marked" {
  tab = open_tab("/")
  tab.click("Show frame 18: Run, facing right")
  expect tab.texts(css(".counter")) == ["18 / 37"]
  expect tab.texts(css(".playing .move-name")) == ["Speed up"]
  tab.type("Frame", "19")
  expect tab.texts(css(".playing .move-name")) == ["Front flip"]
}

test "the trail can be stepped back, cut and cleared" {
  tab = open_tab("/")
  tab.click("Step back")
  expect tab.is_visible("You're at Hero landing, facing right") and tab.count(loops) == 0
  tab.click("Cut the trail after frame 15")
  expect tab.is_visible("You're at Stride, facing right")
  expect tab.texts(css(".total")) == ["15 frames · 1.3 s"]
  tab.click("Clear")
  expect tab.texts(css(".total")) == ["1 frame · 0.1 s"] and tab.is_disabled("Step back")
}

test "only an empty trail can be turned to start the other way" {
  tab = open_tab("/")
  expect not tab.is_visible("Start facing left")
  tab.click("Clear")
  tab.click("Start facing left")
  expect tab.is_visible("You're at Stand, facing left")
}

test "each key drawing on the strip is what the stage shows on its frame" {
  tab = open_tab("/")
  tab.click("Go to Stand by Turn")
  tab.click("Go to Hero landing by Duck (mirrored) → Spring (mirrored) → Backflip (mirrored)")
  numbers = tab.texts(css(".frame-number"))
  expect numbers[6..] == ["37", "40", "43", "46", "55"]
  for i, number in numbers {
    tab.type("Frame", number)
    thumbnail = tab.attribute(css("#strip li:nth-child({i + 1}) .near"), "d")
    expect thumbnail is not none and tab.attribute(css(".actor .near"), "d") == thumbnail
  }
}

test "holds show as spans, count in the length and the loop, and outlast a reload" {
  tab = open_with_holds()
  expect strip(tab) == "1, 6–10, 15, 19, 22, 34–40, 47"
  expect tab.texts(css(".total, .trail .badge")) == ["47 frames · 3.9 s", "Loops every 46 frames"]
  type_hold(tab, "Stand", 1, "2")
  type_hold(tab, "Stand", 49, "3")
  tab.reload()
  expect strip(tab) == "1–3, 8–12, 17, 21, 24, 36–42, 49–52"
  expect tab.texts(loops) == ["Loops every 51 frames"]
}

test "the stage shows the same picture all through a hold, while no clip is marked" {
  tab = open_with_holds()
  var pictures = List<(Text?, Text?)>(), marked = List<Int>()
  for frame in 5..=11 {
    tab.type("Frame", "{frame}")
    pictures.push((tab.attribute(css(".actor .near"), "d"), tab.attribute(css(".floor"), "d")))
    marked.push(tab.count(css(".span.playing")))
  }

  expect pictures.map(picture => picture == pictures[1])
    == [false, true, true, true, true, true, false]
  expect marked == [1, 1, 0, 0, 0, 0, 1] and tab.texts(css(".counter")) == ["11 / 47"]
}

test "a hold that isn't 0 to 999 is refused with a sentence" {
  typed = each("1000", "-1", "1.5", "", "long")
  tab = open_tab("/")
  type_hold(tab, "Wave", 6, typed)
  expect tab.is_visible("A hold is a whole number of extra frames, from 0 to 999.")
  expect tab.value("Extra frames to hold Wave on frame 6") == "0" and tab.is_disabled("Undo")
}

test "a hold can be as long as 999, and can be taken off again" {
  tab = open_tab("/")
  type_hold(tab, "Run", 18, " 999 ")
  expect strip(tab) == "1, 6, 11, 15, 18–1017, 1029, 1036"
  type_hold(tab, "Run", 18, "0")
  expect strip(tab) == "1, 6, 11, 15, 18, 30, 37"
}

test "deleting a clip keeps the holds that remain, and Clear removes them all" {
  tab = open_with_holds()
  for target in ["Clips", "Delete Rise", "Animate"] { tab.click(target) }
  expect strip(tab) == "1, 6–10, 15, 19, 22, 34–40"
  expect tab.texts(css(".total")) == ["40 frames · 3.3 s"]
  tab.click("Undo")
  expect tab.texts(css(".total")) == ["47 frames · 3.9 s"]
  type_hold(tab, "Stand", 1, "2")
  tab.click("Clear")
  expect strip(tab) == "1"
}

test "cutting by hand keeps the holds, down to one held drawing that's no loop" {
  tab = open_with_holds()
  type_hold(tab, "Stand", 1, "2")
  tab.click("Cut the trail after frame 12")
  expect strip(tab) == "1–3, 8–12"
  tab.click("Step back")
  tab.click("Start facing left")
  expect strip(tab) == "1–3" and tab.count(loops) == 0 and not tab.is_disabled("Save GIF")
  tab.click("Clear")
  expect strip(tab) == "1" and tab.is_visible("You're at Stand, facing left")
}

test "the wheel ignores a hold, and what's picked plays from the end of it" {
  tab = open_tab("/")
  costs = tab.texts(css(".cost"))
  type_hold(tab, "Stand", 37, "3")
  expect tab.texts(css(".cost")) == costs
  tab.click("Go to Wave by Say hi")
  expect strip(tab).ends_with("37–40, 45") and tab.texts(css(".counter")) == ["40 / 45"]
}

test "typing a hold doesn't scroll the strip away from it" {
  tab = open_tab("/")
  tab.resize(360, 740)
  type_hold(tab, "Wave", 6, "4")
  wait(1s)
  expect 0.0 < tab.bounding_box("Extra frames to hold Wave on frame 6").x < 360.0
}

// Each drawing that has a "Hold until" button, by its frames, with what the button says.
fn offers(tab: BrowserTab) -> List<Text> {
  var found = List<Text>()
  for i, frames in tab.texts(css(".frame-number")) {
    for label in tab.texts(css("#strip li:nth-child({i + 1}) .hold-until")) {
      found.push("{frames}: {label}")
    }
  }

  found
}

test "a drawing whose pose comes up again can be held until then" {
  tab = open_tab("/")
  expect offers(tab) == ["1: Hold until frame 11", "11: Hold until frame 37"]
  tab.click("Hold until frame 11")
  expect tab.is_visible("Took out 2 clips, and held Stand until frame 11.")
  if each(false, true) { tab.reload() }
  expect strip(tab) == "1–11, 15, 18, 30, 37"
  expect tab.value("Extra frames to hold Stand on frame 1") == "10"
  expect tab.texts(css(".total, .trail .badge")) == ["37 frames · 3.1 s", "Loops every 36 frames"]

  var pictures = List<(Text?, Text?)>()
  for frame in reverse 1..=12 {
    tab.type("Frame", "{frame}")
    pictures.push((tab.attribute(css(".actor .near"), "d"), tab.attribute(css(".floor"), "d")))
  }

  expect pictures[1..].all(picture => picture == pictures[1]) and pictures[0] != pictures[1]
}

test "a drawing can be held on to the end, and each press is one step for Undo" {
  tab = open_tab("/")
  tab.click("Hold until frame 11")
  tab.click("Hold until frame 37")
  expect tab.is_visible("Took out 4 clips, and held Stand until frame 37.")
  expect strip(tab) == "1–37" and tab.count(loops) == 0 and offers(tab) == []
  tab.click("Undo")
  expect strip(tab) == "1–11, 15, 18, 30, 37"
  tab.click("Undo")
  expect strip(tab) == "1, 6, 11, 15, 18, 30, 37" and tab.is_disabled("Undo")
}

test "holding until a frame takes in the holds on the way, and can be typed over" {
  tab = open_tab("/")
  type_hold(tab, "Stand", 1, "2")
  type_hold(tab, "Wave", 8, "4")
  type_hold(tab, "Stand", 17, "3")
  expect strip(tab) == "1–3, 8–12, 17–20, 24, 27, 39, 46"
  expect offers(tab)[0] == "1–3: Hold until frame 20"
  tab.click("Hold until frame 20")
  expect strip(tab) == "1–20, 24, 27, 39, 46"
  expect tab.value("Extra frames to hold Stand on frame 1") == "19"
  type_hold(tab, "Stand", 1, "1")
  expect strip(tab) == "1–2, 6, 9, 21, 28"
}

test "holding until a frame says how many beats are now missed" {
  wanted = [("Wave", 6), ("Stand", 11), ("Run", 18), ("Run", 20), ("Wave", 48)]
  tab = open_beats(wanted)
  expect statuses(tab) == ["Hit", "Hit", "Hit", "Missed", "Ahead"]
  tab.click("Hold until frame 11")
  expect statuses(tab) == ["Missed", "Missed", "Hit", "Missed", "Ahead"]
  expect tab.is_visible("Took out 2 clips, and held Stand until frame 11. 2 beats are now missed.")
  tab.click("Undo")
  expect statuses(tab) == ["Hit", "Hit", "Hit", "Missed", "Ahead"]
  tab.click("Hold until frame 37")
  expect statuses(tab) == ["Hit", "Hit", "Missed", "Missed", "Ahead"]
  expect tab.is_visible("Took out 4 clips, and held Stand until frame 37. 1 beat is now missed.")
}

test "a pose that isn't ticked can be held until a frame, one return at a time" {
  tab = open_tab("/")
  tab.click("Clear")
  for way in [
    "Stride by Step off", "Run by Speed up", "Run by Bound", "Run by Bound", "Stand by Skid",
  ] {
    tab.click("Go to {way}")
  }

  expect strip(tab) == "1, 5, 8, 14, 20, 25"
  expect offers(tab)
    == ["1: Hold until frame 25", "8: Hold until frame 14", "14: Hold until frame 20"]
  tab.click("Hold until frame 14")
  expect tab.is_visible("Took out 1 clip, and held Run until frame 14.")
  expect strip(tab) == "1, 5, 8–14, 20, 25" and offers(tab)[1] == "8–14: Hold until frame 20"
}

test "holding until a frame can go past 999" {
  tab = open_tab("/")
  type_hold(tab, "Wave", 6, "999")
  tab.click("Hold until frame 1010")
  tab.reload()
  expect strip(tab) == "1–1010, 1014, 1017, 1029, 1036"
  expect tab.value("Extra frames to hold Stand on frame 1") == "1009"
  expect tab.texts(css(".total")) == ["1,036 frames · 86.3 s"]
}

test "a turn gives way to a hold only if the clips after it still join up" {
  tab = open_tab("/")
  for target in ["Clear", "Go to Stand by Turn"] { tab.click(target) }
  expect offers(tab) == ["1: Hold until frame 4"]
  tab.click("Go to Crouch by Duck (mirrored)")
  expect offers(tab) == []
  tab.click("Go to Wave by Duck (reversed and mirrored) → Turn (reversed) → Say hi")
  expect offers(tab) == ["1: Hold until frame 13", "4: Hold until frame 10"]
  tab.click("Hold until frame 13")
  expect strip(tab) == "1–13, 18" and tab.is_visible("You're at Wave, facing right")
}

test "holding until a frame works by keyboard, and the focus stays with that drawing" {
  tab = open_tab("/")
  tab.focus("Extra frames to hold Stand on frame 1")
  for key in ["tab", "enter"] { tab.press(key) }
  expect strip(tab) == "1–11, 15, 18, 30, 37" and tab.is_focused("Hold until frame 37")
  tab.press("space")
  expect strip(tab) == "1–37" and tab.is_focused("Show frame 1: Stand, facing right")
}

test "a double click holds a drawing until just its next return" {
  tab = open_tab("/")
  tab.double_click("Hold until frame 11")
  expect strip(tab) == "1–11, 15, 18, 30, 37"
}

test "on a phone, a held drawing stays in sight, though a new clip is still scrolled to" {
  tab = test_tabs.open_blank_tab()
  tab.add_touch_screen()
  tab.resize(360, 740)
  tab.visit("/")
  tab.tap("Hold until frame 11")
  for key in ["ctrl+z", "ctrl+shift+z", "ctrl+z"] {
    wait(1s)
    expect 0.0 < tab.bounding_box("Show frame 1: Stand, facing right").x < 360.0
    tab.press(key)
  }

  expect not tab.overflows_horizontally(css("html"))
  tab.tap("Go to Wave by Say hi")
  wait(1s)
  expect 0.0 < tab.bounding_box("Show frame 42: Wave, facing right").x < 360.0
}

test "a hold that's typed but not yet entered counts when the button is tapped" {
  tab = test_tabs.open_blank_tab()
  tab.add_touch_screen()
  tab.visit("/")
  tab.type("Extra frames to hold Wave on frame 6", "4")
  tab.tap(css("#strip li:first-child .hold-until"))
  expect strip(tab) == "1–15, 19, 22, 34, 41"
}
