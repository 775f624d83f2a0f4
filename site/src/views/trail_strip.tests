import test_tabs { css, open_tab }

with test_tabs

const loops = css(".trail .badge")

test "the strip numbers each key drawing, and counts a join once" {
  tab = open_tab("/")
  expect tab.texts(css(".span .move-name"))
    == ["Say hi", "Say hi", "Step off", "Speed up", "Front flip", "Rise"]
  expect tab.texts(css(".span small"))
    == ["6 frames", "6 frames", "5 frames", "4 frames", "13 frames", "8 frames"]
  expect tab.texts(css(".frame-number")) == ["1", "6", "11", "15", "18", "30", "37"]
  expect tab.texts(css(".total")) == ["37 frames · 3.1 s"]
    and tab.texts(loops) == ["Loops every 36 frames"]
  expect tab.count(css(`.span [aria-label="reversed"]`)) == 1
}

test "a key drawing shows its frame, and the clip that's playing is marked" {
  tab = open_tab("/")
  tab.click("Show frame 18: Run, facing right")
  expect tab.texts(css(".counter")) == ["18 / 37"]
  expect tab.texts(css(".playing .move-name")) == ["Speed up"]
  tab.type("Frame", "19")
  expect tab.texts(css(".playing .move-name")) == ["Front flip"]
}

test "the trail can be stepped back, cut and cleared" {
  tab = open_tab("/")
  tab.click("Step back")
  expect tab.is_visible("You're at Hero landing, facing right") and tab.count(loops) == 0
  tab.click("Cut the trail after frame 15")
  expect tab.is_visible("You're at Stride, facing right")
  expect tab.texts(css(".total")) == ["15 frames · 1.3 s"]
  tab.click("Clear")
  expect tab.texts(css(".total")) == ["1 frame · 0.1 s"] and tab.is_disabled("Step back")
}

test "only an empty trail can be turned to start the other way" {
  tab = open_tab("/")
  expect not tab.is_visible("Start facing left")
  tab.click("Clear")
  tab.click("Start facing left")
  expect tab.is_visible("You're at Stand, facing left")
}

test "each key drawing on the strip is what the stage shows on its frame" {
  tab = open_tab("/")
  tab.click("Go to Stand by Turn")
  tab.click("Go to Hero landing by Duck (mirrored) → Spring (mirrored) → Backflip (mirrored)")
  numbers = tab.texts(css(".frame-number"))
  expect numbers[6..] == ["37", "40", "43", "46", "55"]
  for i, number in numbers {
    tab.type("Frame", number)
    thumbnail = tab.attribute(css("#strip li:nth-child({i + 1}) .near"), "d")
    expect thumbnail is not none and tab.attribute(css(".actor .near"), "d") == thumbnail
  }
}
