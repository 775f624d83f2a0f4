import test_tabs { css, open_tab, wait }
import ./steps { open_with_holds }

with test_tabs

// Walks the file's blocks, and gives each frame's delay.
fn delays_in(file: [u8]) -> List<Int> {
  var delays = List<Int>(), at = 13 + 16 * 3
  while file[at] != 0x3B {
    if file[at] == 0x21 and file[at + 1] == 0xF9 { delays.push(Int(file[at + 4])) }
    at += if file[at] == 0x21 { 2 } else { 11 }
    while file[at] != 0 { at += 1 + Int(file[at]) }
    at += 1
  }

  delays
}

test "a loop's GIF has its shared pose once, and keeps the frame rate" {
  tab = open_tab("/")
  tab.click("Save GIF")
  wait(1s)
  delays = delays_in(tab.downloads()[0].body)
  expect delays.size == 36 and delays.sum() == 300
}

// In a page test the GIF is finished within the click, so it's test/hidden_tab.py that changes the
// trail while one is being drawn.
test "a GIF of a trail that's no loop has every frame, and an empty trail offers none" {
  tab = open_tab("/")
  tab.click("Cut the trail after frame 6")
  tab.type("Frame rate", "6")
  tab.click("Save GIF")
  wait(1s)
  expect delays_in(tab.downloads()[0].body) == [16, 17, 17, 16, 17, 17]
  expect tab.is_visible("Saved a GIF of 6 frames.") and tab.is_enabled("Save GIF")
  tab.click("Clear")
  expect tab.is_disabled("Save GIF")
}

test "a GIF has the held frames" {
  tab = open_with_holds()
  tab.click("Save GIF")
  wait(1s)
  expect delays_in(tab.downloads()[0].body).size == 46
}

test "a GIF is as long as it was, after clips have given way to a hold" {
  tab = open_tab("/")
  tab.click("Hold until frame 11")
  tab.click("Save GIF")
  wait(1s)
  expect delays_in(tab.downloads()[0].body).size == 36
}

test "at 24 frames a second, a GIF's delays vary so that it keeps the pace" {
  tab = open_tab("/")
  tab.type("Frame rate", "24")
  expect tab.texts(css(".total")) == ["37 frames · 1.5 s"]
  tab.click("Save GIF")
  wait(1s)
  expect tab.is_visible(
    "Saved a GIF of 36 frames. The loop's last frame is also its first, so it's there once."
  )
  delays = delays_in(tab.downloads()[0].body)
  expect delays[..6] == [4, 4, 4, 4, 4, 5] and delays.sum() == 150
}
