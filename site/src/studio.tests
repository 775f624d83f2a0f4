import json
import test_tabs { BrowserTab, open_tab, wait }

with test_tabs

fn stored(tab: BrowserTab) -> Sketchbook {
  json.decode<Sketchbook>(tab.stored(:unsent, "sketchbook") else return samples.example())
}

// A tab that's busy or asleep may not have heard of another's save by the time that she acts.
fn save_elsewhere(tab: BrowserTab, theirs: Sketchbook, is_heard: Bool = false) {
  tab.store(:unsent, "sketchbook", json.encode(theirs), is_heard: is_heard)
  wait(100ms)
}

fn with_bow(take theirs: Sketchbook) -> Sketchbook {
  theirs.add_pose("Bow", Figure {})
  theirs
}

test "Undo doesn't erase a pose that this tab hadn't heard of" {
  tab = open_tab("/")
  tab.click("Go to Crouch by Duck")
  save_elsewhere(tab, with_bow(stored(tab)))
  tab.click("Undo")
  expect stored(tab).poses.size == 15
}

test "Undo doesn't erase a pose that was saved elsewhere while this tab had no room" {
  tab = open_tab("/")
  tab.set_storage_full(true)
  tab.click("Go to Crouch by Duck")
  tab.set_storage_full(false)
  save_elsewhere(tab, with_bow(stored(tab)), is_heard: true)
  tab.click("Undo")
  expect stored(tab).poses.size == 15
}

test "a clip isn't said to be saved when its pose has gone, unknown to this tab" {
  tab = open_tab("/")
  tab.click("Add a clip to Disco up")
  var theirs = stored(tab)
  theirs.remove_pose(12)
  save_elsewhere(tab, theirs)
  tab.click("Save clip")
  expect tab.is_visible("One of these poses has been deleted. Choose another.")
}
