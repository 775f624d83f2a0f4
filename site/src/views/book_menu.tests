import test_tabs { css, open_tab, wait }
import ./steps

with test_tabs

fn choose(tab: test_tabs.BrowserTab, item: Str) {
  tab.click("Sketchbook")
  tab.click(item)
}

fn open_text(tab: test_tabs.BrowserTab, bytes: [u8]) {
  tab.add_file("mine.json", "application/json", bytes)
  tab.click("Sketchbook")
  tab.type(css("input[type=file]"), "mine.json")
  wait(100ms)
}

test "a sketchbook that's saved to a file opens in another browser" {
  tab = open_tab("/")
  tab.click("Go to Jump by Duck → Spring")
  choose(tab, "Save a copy to a file")
  phone = open_tab("/", browser: "phone")
  open_text(phone, tab.downloads()[0].body)
  phone.click("Replace")
  expect phone.texts(css(".total")) == ["43 frames · 3.6 s"]
}

test "a file that isn't a sketchbook, or breaks its rules, changes nothing" {
  clips_too_short = json.encode(samples.example()).replace(`"frames":6`, `"frames":1`)
  for text in ["", "[1, 2]", clips_too_short] {
    tab = open_tab("/")
    open_text(tab, text.bytes)
    expect tab.is_visible("mine.json isn't a sketchbook that this page can open.")
    expect tab.is_disabled("Undo")
  }
}

test "replacing the sketchbook can be declined, or undone" {
  tab = open_tab("/")
  choose(tab, "Start a blank sketchbook")
  tab.click("Cancel")
  expect tab.count(css(".card-inner")) == 5
  choose(tab, "Start a blank sketchbook")
  tab.click("Replace")
  expect tab.count(css(".card-inner")) == 0
  tab.click("Undo")
  expect tab.count(css(".card-inner")) == 5
}

test "each screen of a blank sketchbook says what to do, on the way to a first animation" {
  tab = open_tab("/")
  choose(tab, "Start a blank sketchbook")
  tab.click("Replace")
  expect tab.is_visible("This is your only pose. Draw another under Poses, and link the two.")
  tab.click("Draw next")
  expect tab.is_visible("Draw a second pose, and there will be something to connect.")
  tab.click("Clips")
  expect tab.is_visible("No clips yet. Link two poses with your first one.")
  tab.click("Poses")
  expect tab.is_disabled("Delete Stand")
  tab.click("New pose")
  tab.type("Name", "Bow")
  tab.click("Save pose")
  tab.click("Animate")
  tab.click("Add a way out to Bow")
  tab.click("Can be reversed")
  tab.click("Save clip")
  tab.click("Go to Bow by Stand to Bow")
  tab.click("Go to Stand by Stand to Bow (reversed)")
  expect tab.texts(css(".frame-number")) == ["1", "6", "11"]
  expect tab.is_visible("Loops every 10 frames")
}

// The example, as the page saved it before there were holds or beats.
const before_beats: [u8] = embed "before_beats.json"

test "an old file opens with its trail, no beats, and every pose ticked" {
  tab = steps.open_with_holds()
  open_text(tab, before_beats)
  tab.click("Replace")
  expect steps.strip(tab) == "1, 6, 11, 15, 18, 30, 37" and steps.unticked_poses(tab) == []
  expect json.decode<Sketchbook>(before_beats).beats.is_empty()
}

test "a sketchbook that the browser kept before there were holds opens the same way" {
  tab = open_tab("/")
  steps.reload_with(tab, before_beats.utf8_lossy())
  expect steps.strip(tab) == "1, 6, 11, 15, 18, 30, 37" and steps.unticked_poses(tab) == []
}

test "a file keeps the holds, the beats and the ticks" {
  set_time_limit(2m)
  tab = steps.open_beats([("Run", 18), ("Wave", 48)])
  steps.type_hold(tab, "Wave", 6, "4")
  choose(tab, "Save a copy to a file")
  phone = open_tab("/", browser: "phone")
  choose(phone, "Start a blank sketchbook")
  phone.click("Replace")
  open_text(phone, tab.downloads()[0].body)
  phone.click("Replace")
  phone.click("Beats")
  expect steps.strip(phone) == "1, 6–10, 15, 19, 22, 34, 41"
  expect steps.listed_beats(phone) == ["18 Run, either way", "48 Wave, either way"]
  expect steps.unticked_poses(phone) == ["Stride", "Run", "Jump"]
}
