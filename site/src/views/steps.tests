// Steps that several files of page tests share.
import test_tabs { BrowserTab, css }

pub fn type_hold(tab: BrowserTab, pose: Str, frame: Int, typed: Str) {
  tab.type("Extra frames to hold {pose} on frame {frame}", typed)
  tab.press("enter")
}

pub fn strip(tab: BrowserTab) -> Text { tab.texts(css(".frame-number")).join(", ") }

// The opening trail, with Wave held for 4 and Hero landing for 6.
pub fn open_with_holds() -> BrowserTab {
  tab = test_tabs.open_tab("/")
  type_hold(tab, "Wave", 6, "4")
  type_hold(tab, "Hero landing", 34, "6")
  tab
}

// Opens each pose, and lists those that can't be held.
pub fn unticked_poses(tab: BrowserTab) -> List<Text> {
  tab.click("Poses")
  tab.texts(css(".pose strong")).filter(name => {
    tab.click("Edit {name}")
    is_ticked = tab.is_checked("Can be held")
    tab.click("Cancel")
    not is_ticked
  })
}

pub fn add_beat(tab: BrowserTab, pose: Str, frame: Int) {
  tab.type("On frame", "{frame}")
  tab.type("Pose", pose)
  tab.click("Add beat")
}

// The example's Beats, with these added to face either way.
pub fn open_beats(wanted: [(Str, Int)], is_cleared: Bool = true) -> BrowserTab {
  tab = test_tabs.open_tab("/")
  if is_cleared { tab.click("Clear") }
  tab.click("Beats")
  for (pose, frame) in wanted { add_beat(tab, pose, frame) }
  tab
}

pub fn statuses(tab: BrowserTab) -> List<Text> { tab.texts(css(".beats td .badge")) }

pub fn listed_beats(tab: BrowserTab) -> List<Text> {
  tab.texts(css(".beats tbody td")).chunks(4).map(cells => cells[..2].join(" "))
}

// Each clip of a route by its whole name, and each hold.
pub fn route_in(tab: BrowserTab, panel: Literal) -> List<Text> {
  var route = List<Text>()
  for i, text in tab.texts(css("{panel} .route li")) {
    name = css("{panel} .route li:nth-child({i + 1}) .move-name")
    route.push(if tab.count(name) == 0 { text } else { tab.attribute(name, "data-tip") else "" })
  }

  route
}
