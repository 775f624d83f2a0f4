// Steps that several files of page tests share.
import json
import test_tabs { BrowserTab, css, wait }
import ../rules/samples
import ../rules/sketchbook { Sketchbook }

// It's spelled apart from the page's own, since changing that would lose what people have saved.
pub const storage_key = "sketchbook"

pub fn stored_text(tab: BrowserTab) -> Text {
  tab.stored(:unsent, storage_key) else panic("nothing was saved")
}

// Until her first change nothing is stored, and she has the example.
pub fn stored(tab: BrowserTab) -> Sketchbook {
  json.decode<Sketchbook>(tab.stored(:unsent, storage_key) else return samples.example())
}

// Loads the page again, with this text as the saved sketchbook.
pub fn reload_with(tab: BrowserTab, text: Str) {
  tab.store(:unsent, storage_key, text)
  tab.reload()
}

// A tab that's busy or asleep may not have heard of another's save by the time that she acts.
pub fn save_elsewhere(tab: BrowserTab, theirs: Sketchbook, is_heard: Bool = false) {
  tab.store(:unsent, storage_key, json.encode(theirs), is_heard: is_heard)
  wait(100ms)
}

pub fn open_with(book: Sketchbook) -> BrowserTab {
  tab = test_tabs.open_tab("/")
  save_elsewhere(tab, book, is_heard: true)
  tab
}

// Opens the page in a browser where an earlier version of it left this text under this key.
pub fn open_after_earlier_version(text: Str, key: Str = storage_key) -> BrowserTab {
  tab = test_tabs.open_blank_tab()
  tab.store(:local, key, text)
  tab.visit("/")
  tab
}

pub fn type_hold(tab: BrowserTab, pose: Str, frame: Int, typed: Str) {
  tab.type("Extra frames to hold {pose} on frame {frame}", typed)
  tab.press("enter")
}

pub fn strip(tab: BrowserTab) -> Text { tab.texts(css(".frame-number")).join(", ") }

// The opening trail, with Wave held for 4 and Hero landing for 6.
pub fn open_with_holds() -> BrowserTab {
  tab = test_tabs.open_tab("/")
  type_hold(tab, "Wave", 6, "4")
  type_hold(tab, "Hero landing", 34, "6")
  tab
}

pub fn bend_of(tab: BrowserTab, joint: Str) -> Int {
  tab.attribute(joint, "aria-valuenow")?.to_int() else panic("a bend is a number")
}

// Opens each pose, and lists those that can't be held.
pub fn unticked_poses(tab: BrowserTab) -> List<Text> {
  tab.click("Poses")
  tab.texts(css(".pose strong")).filter(name => {
    tab.click("Edit {name}")
    is_ticked = tab.is_checked("Can be held")
    tab.click("Cancel")
    not is_ticked
  })
}

pub fn add_beat(tab: BrowserTab, pose: Str, frame: Int) {
  tab.type("On frame", "{frame}")
  tab.type("Pose", pose)
  tab.click("Add beat")
}

// Goes to Beats, and adds these to face either way.
fn add_beats(tab: BrowserTab, wanted: [(Str, Int)]) {
  tab.click("Beats")
  for (pose, frame) in wanted { add_beat(tab, pose, frame) }
}

pub fn open_beats(wanted: [(Str, Int)]) -> BrowserTab {
  tab = test_tabs.open_tab("/")
  add_beats(tab, wanted)
  tab
}

pub fn open_beats_after_clear(wanted: [(Str, Int)]) -> BrowserTab {
  tab = test_tabs.open_tab("/")
  tab.click("Clear")
  add_beats(tab, wanted)
  tab
}

pub fn statuses(tab: BrowserTab) -> List<Text> { tab.texts(css(".beats td .badge")) }

pub fn listed_beats(tab: BrowserTab) -> List<Text> {
  tab.texts(css(".beats tbody td")).chunks(4).map(cells => cells[..2].join(" "))
}

// Each clip of a route by its whole name, and each hold.
pub fn route_in(tab: BrowserTab, panel: Literal) -> List<Text> {
  var route = List<Text>()
  for i, text in tab.texts(css("{panel} .route li")) {
    name = css("{panel} .route li:nth-child({i + 1}) .move-name")
    route.push(if tab.count(name) == 0 { text } else { tab.attribute(name, "data-tip") else "" })
  }

  route
}
