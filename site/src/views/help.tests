import test_tabs { css, open_tab }

with test_tabs

const counter = css(".counter")

test "the keys step through frames, take off a clip and undo" {
  tab = open_tab("/")
  for key in [",", ".", ".", ".", ","] { tab.press(key) }
  expect tab.texts(counter) == ["3 / 37"] and tab.is_visible("Play")
  tab.press("backspace")
  expect tab.texts(counter) == ["30 / 30"]
  tab.press("ctrl+z")
  tab.press("p")
  expect tab.texts(counter) == ["37 / 37"] and tab.is_visible("Pause")
}

test "Backspace leaves the trail alone in a field, in a dialog and on another screen" {
  tab = open_tab("/")
  tab.press_in("Frames", "backspace")
  tab.click("Help")
  tab.press("backspace")
  tab.click("Got it")
  tab.click("Poses")
  tab.press("backspace")
  expect tab.is_disabled("Undo")
}
