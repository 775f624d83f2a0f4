import test_tabs { css, open_tab, wait }

with test_tabs

const counter = css(".player .counter")

test "the trail plays at its frame rate, and a loop shows its shared pose once" {
  tab = open_tab("/")
  expect tab.texts(counter) == ["1 / 37"]
  wait(1040ms)
  expect tab.texts(counter) == ["13 / 37"]
  wait(2s)
  expect tab.texts(counter) == ["1 / 37"]
  tab.type("Frame rate", "24")
  wait(1020ms)
  expect tab.texts(counter) == ["25 / 37"]
}

test "scrubbing pauses on that frame, and Play goes on from there" {
  tab = open_tab("/")
  tab.type("Frame", "20")
  wait(1s)
  expect tab.texts(counter) == ["20 / 37"]
  tab.click("Play")
  wait(540ms)
  expect tab.texts(counter) == ["26 / 37"]
}

test "a new clip plays from its join" {
  tab = open_tab("/")
  tab.click("Go to Wave by Say hi")
  expect tab.texts(counter) == ["37 / 42"]
  wait(450ms)
  expect tab.texts(counter) == ["42 / 42"]
}

test "while paused, the stage shows the very drawing that was picked" {
  tab = open_tab("/")
  tab.click("Pause")
  tab.click("Go to Stand by Turn")
  tab.click("Go to High kick by Kick (mirrored)")
  expect tab.texts(counter) == ["44 / 44"]
  for part in [css(".actor .near"), css(".card-center .near")] {
    // Her kicking foot is up on the left.
    expect (tab.attribute(part, "d") else "").ends_with("L-33.4 -86.0L-65.7 -101.8L-61.4 -110.8")
  }
}

test "the onion skin shows the two frames before, until it's turned off" {
  tab = open_tab("/")
  expect tab.count(css(".onion")) == 0
  tab.type("Frame", "9")
  expect tab.count(css(".onion")) == 2
  tab.click("Onion skin")
  expect tab.count(css(".onion")) == 0
}

fn first_floor_mark(tab: test_tabs.BrowserTab) -> F64 {
  floor = tab.attribute(css(".floor"), "d") else ""
  floor.split('M').list()[2].cut(' ').0.to_float() else panic("the floor has no marks")
}

test "the floor slides back as she steps forward" {
  tab = open_tab("/")
  at_rest = first_floor_mark(tab)

  // Step off starts on frame 11, and travels 30 in four frames.
  tab.type("Frame", "12")
  expect first_floor_mark(tab) == at_rest - 7.5
}

test "with motion reduced, the page opens paused, and shows the pose that's picked" {
  tab = test_tabs.open_blank_tab()
  tab.set_reduced_motion(true)
  tab.visit("/")
  wait(1s)
  expect tab.texts(counter) == ["1 / 37"] and tab.is_visible("Play")
  tab.click("Go to Wave by Say hi")
  expect tab.texts(counter) == ["42 / 42"]
}
