import json
import test_tabs { BrowserTab, css, open_blank_tab, open_tab, wait }
import ../rules/samples

with test_tabs

const in_warning = css(".alert button", text: "Download the unreadable sketchbook")
const in_menu = css(".book-menu button", text: "Download the unreadable sketchbook")

fn download(tab: BrowserTab, button: Str) -> Text {
  earlier = tab.downloads().size
  tab.click(button)
  tab.downloads()[earlier].text()
}

fn offered_in_menu(tab: BrowserTab) -> Text? {
  tab.click("Sketchbook")
  if tab.is_visible(in_menu) { return download(tab, in_menu) }
  tab.press("escape")
  none
}

fn load_with(tab: BrowserTab, saved: Str) {
  tab.store(:unsent, "sketchbook", saved)
  tab.reload()
}

test "a sketchbook that was cut short is offered in the warning, and from then on in the menu" {
  tab = open_tab("/")
  tab.click("Go to Wave by Say hi")
  whole = tab.stored(:unsent, "sketchbook") else panic("nothing was whole")
  cut = whole.first_bytes(whole.size - 1)
  load_with(tab, cut)
  expect download(tab, in_warning) == cut and offered_in_menu(tab) == cut
  tab.click("Go to Crouch by Duck")
  expect not tab.is_visible(in_warning) and offered_in_menu(tab) == cut
  tab.reload()
  expect not tab.is_visible(in_warning) and offered_in_menu(tab) == cut
  expect tab.stored_keys(:unsent) == ["sketchbook", "sketchbook.unread"]
}

test "nothing is offered if the sketchbook has always been readable" {
  tab = open_tab("/")
  expect offered_in_menu(tab) is none
  tab.click("Go to Crouch by Duck")
  tab.reload()
  expect offered_in_menu(tab) is none
}

test "the latest is offered, whatever it holds, and even if it was kept once before" {
  set_time_limit(2m)
  tab = open_tab("/")
  for text in ["first", "", " Plié 💃\r\n", "first", "first", "last"] {
    load_with(tab, text)
    expect download(tab, in_warning) == text and offered_in_menu(tab) == text
    tab.click("Clear")
    tab.reload()
    expect offered_in_menu(tab) == text
  }
}

test "the eleventh that was kept is later than the ninth" {
  tab = open_tab("/")
  tab.store(:unsent, "sketchbook.unread", "copy 1")
  for number in 2..=11 {
    tab.store(:unsent, "sketchbook.unread.{number}", "copy {number}")
  }

  tab.reload()
  expect offered_in_menu(tab) == "copy 11"
}

test "what an earlier version saved or kept is offered, until there's a later one" {
  tab = open_blank_tab()
  tab.store(:local, each("sketchbook", "sketchbook.unread"), "earlier")
  tab.visit("/")
  expect offered_in_menu(tab) == "earlier"
  tab.click("Clear")
  tab.reload()
  expect offered_in_menu(tab) == "earlier"
  load_with(tab, "later")
  tab.click("Clear")
  expect offered_in_menu(tab) == "later"
}

test "it's offered while there's no room to copy it, and after Undo has saved over it" {
  tab = open_tab("/")
  load_with(tab, "broken")
  tab.set_storage_full(true)
  tab.click("Clear")
  expect download(tab, in_warning) == "broken" and offered_in_menu(tab) == "broken"
  tab.set_storage_full(false)
  tab.click("Undo")
  expect not tab.is_visible(in_warning) and offered_in_menu(tab) == "broken"
}

test "a tab goes on offering it after another has saved over it" {
  (first, second) = (open_tab("/"), open_tab("/"))
  load_with(first, "broken")
  first.click("Clear")
  wait(100ms)
  expect not second.is_visible(in_warning) and offered_in_menu(second) == "broken"
}

test "a tab that's behind doesn't download the good sketchbook that has taken its place" {
  tab = open_tab("/")
  load_with(tab, "broken")
  tab.store(:unsent, "sketchbook.unread", "broken", is_heard: false)
  tab.store(:unsent, "sketchbook", json.encode(samples.blank()), is_heard: false)
  expect download(tab, in_warning) == "broken" and offered_in_menu(tab) == "broken"
}
