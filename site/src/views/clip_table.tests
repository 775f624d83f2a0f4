import test_tabs { css, open_tab }

with test_tabs

test "the table says where each clip goes and how it may be played" {
  tab = open_tab("/")
  tab.click("Clips")
  expect tab.count(css("tbody tr")) == 18
  expect tab.texts(css("tbody tr:nth-child(5) td"))[..6]
    == ["Turn", "Stand, facing right", "Stand, facing left", "4", "Yes", "No"]
}

test "deleting a clip that the trail doesn't use leaves the trail alone" {
  tab = open_tab("/")
  tab.click("Clips")
  tab.click("Delete Trip")
  expect tab.is_visible("Deleted Trip.") and tab.count(css("tbody tr")) == 17
  tab.click("Animate")
  expect tab.texts(css(".total")) == ["37 frames · 3.1 s"]
  expect tab.texts(css(".beyond .clipped")) == ["Faceplant", "Disco up", "Disco down"]
}

test "a new clip starts out from the current pose to the newest one" {
  tab = open_tab("/")
  tab.click("Go to Stand by Turn")
  tab.click("Clips")
  tab.click("New clip")
  tab.click("Save clip")
  expect tab.texts(css("tbody tr:last-child td"))[..6]
    == ["Stand to Disco down", "Stand, facing left", "Disco down, facing left", "6", "No", "Yes"]
}

test "deleting a clip that the trail uses says where it now stops" {
  tab = open_tab("/")
  tab.click("Clips")
  tab.click("Delete Rise")
  expect tab.is_visible(
    "Deleted Rise. Your trail no longer joined up, so it now stops at frame 30."
  )
}

test "the clips can be searched, and sorted by their frames either way" {
  (names, frames) = (css("tbody strong"), css("tbody td:nth-child(4)"))
  (search, by_frames) = (css("input[type=search]"), css("th button", text: "Frames"))
  tab = open_tab("/")
  tab.click("Clips")
  tab.type(search, "flip")
  expect tab.texts(names) == ["Front flip", "Backflip"]
  tab.type(search, "")
  tab.click(by_frames)
  expect tab.texts(names)[15..] == ["Backflip", "Doze off", "Front flip"]
  expect tab.texts(frames)[15..] == ["10", "11", "13"]
  tab.click(by_frames)
  expect tab.texts(names)[0] == "Front flip"
}
