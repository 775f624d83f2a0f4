import test_tabs { BrowserTab, css, open_tab, wait }
import ../rules/samples
import ../views/steps { open_after_earlier_version, reload_with, save_elsewhere, stored_text }

with test_tabs

const in_warning = css(".alert button", text: "Download the unreadable sketchbook")
const in_menu = css(".book-menu button", text: "Download the unreadable sketchbook")

fn download(tab: BrowserTab, button: Str) -> Text {
  earlier = tab.downloads().size
  tab.click(button)
  tab.downloads()[earlier].text()
}

fn offered_in_menu(tab: BrowserTab) -> Text? {
  tab.click("Sketchbook")
  if tab.is_visible(in_menu) { return download(tab, in_menu) }
  tab.press("escape")
  none
}

test "a sketchbook that was cut short is offered in the warning, and from then on in the menu" {
  tab = open_tab("/")
  tab.click("Go to Wave by Say hi")
  whole = stored_text(tab)
  cut = whole.first_bytes(whole.size - 1)
  reload_with(tab, cut)
  expect download(tab, in_warning) == cut and offered_in_menu(tab) == cut
  tab.click("Go to Crouch by Duck")
  expect not tab.is_visible(in_warning) and offered_in_menu(tab) == cut
  tab.reload()
  expect not tab.is_visible(in_warning) and offered_in_menu(tab) == cut
  expect tab.stored_keys(:unsent) == ["sketchbook", "sketchbook.unread"]
}

test "nothing is offered if the sketchbook has always been readable" {
  tab = open_tab("/")
  expect offered_in_menu(tab) is none
  tab.click("Go to Crouch by Duck")
  tab.reload()
  expect offered_in_menu(tab) is none
}

test "the latest is offered, whatever it holds, and even if it was kept once before" {
  set_time_limit(2m)
  tab = open_tab("/")
  for text in ["first", "", " Plié 💃\r\n", "first", "first", "last"] {
    reload_with(tab, text)
    expect download(tab, in_warning) == text and offered_in_menu(tab) == text
    tab.click("Clear")
    tab.reload()
    expect offered_in_menu(tab) == text
  }
}

test "the eleventh that was kept is later than the ninth" {
  tab = open_tab("/")
  tab.store(:unsent, "sketchbook.unread", "copy 1")
  for number in 2..=11 {
    tab.store(:unsent, "sketchbook.unread.{number}", "copy {number}")
  }

  tab.reload()
  expect offered_in_menu(tab) == "copy 11"
}

test "what an earlier version saved or kept is offered, until there's a later one" {
  tab = open_after_earlier_version("earlier", key: each("sketchbook", "sketchbook.unread"))
  expect offered_in_menu(tab) == "earlier"
  tab.click("Clear")
  tab.reload()
  expect offered_in_menu(tab) == "earlier"
  reload_with(tab, "later")
  tab.click("Clear")
  expect offered_in_menu(tab) == "later"
}

test "it's offered while there's no room to copy it, and after Undo has saved over it" {
  tab = open_tab("/")
  reload_with(tab, "broken")
  tab.set_storage_full(true)
  tab.click("Clear")
  expect download(tab, in_warning) == "broken" and offered_in_menu(tab) == "broken"
  tab.set_storage_full(false)
  tab.click("Undo")
  expect not tab.is_visible(in_warning) and offered_in_menu(tab) == "broken"
}

test "a tab goes on offering it after another has saved over it" {
  (first, second) = (open_tab("/"), open_tab("/"))
  reload_with(first, "broken")
  first.click("Clear")
  wait(100ms)
  expect not second.is_visible(in_warning) and offered_in_menu(second) == "broken"
}

test "a tab that's behind doesn't download the good sketchbook that has taken its place" {
  tab = open_tab("/")
  reload_with(tab, "broken")
  tab.store(:unsent, "sketchbook.unread", "broken", is_heard: false)
  save_elsewhere(tab, samples.blank())
  expect download(tab, in_warning) == "broken" and offered_in_menu(tab) == "broken"
}
