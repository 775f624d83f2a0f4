// Keeps the sketchbook in the browser, along with any saved one that couldn't be read.
import page { StorageArea }
import router
import storage
import ../rules/samples
import ../rules/sketchbook { Sketchbook }
import ./history

const book_key = "sketchbook"

// Earlier versions of the page saved here. It's only read, and stands in until the first change.
live saved_earlier = storage.slot(book_key, samples.example())

// This is the area that outlasts a killed browser.
live saved =
  storage.slot(book_key, @saved_earlier.value, area: :unsent, on.outside_change: hear_other_tab())

// Undo starts afresh, since it would otherwise erase the other tab's change.
fn hear_other_tab() {
  history.clear()
  @has_copy = is_any_copied()
}

// While the browser refuses to save, this tab has the only copy of her latest work.
task guard_unsaved_work {
  run while @saved.has_failed

  await router.ask_before_leaving("Your latest changes couldn't be saved. Leave anyway?")
}

internal live book = @saved.value

// This tab may not have heard of another's latest save, so every change starts from here.
internal fn newest() -> Sketchbook {
  @saved.read_again()
  if @saved.is_unreadable and Storage.get(:unsent, book_key) is some(text) { keep_as_latest(text) }
  @book
}

internal fn save_change<R: Owned>(make_change: pure fn(edit Sketchbook) -> R) -> R {
  @saved.change(make_change)
}

// The slot's `set` would overwrite what another tab has saved since a save of this one's failed.
internal fn restore(earlier: Sketchbook) { @saved.change(it => it = copy earlier) }

// The rest is about saved sketchbooks that couldn't be read. Before a slot saves over one, it
// copies the text to this key, and any later ones to the same with ".2" after it, and so on.
const first_copy_key = "{book_key}.unread"

var has_copy = is_any_copied()

pub live is_unreadable =
  @saved.is_unreadable or @saved.found is none and @saved_earlier.is_unreadable

pub live has_unreadable_text = @saved.is_unreadable or @saved_earlier.is_unreadable or @has_copy

// The latest one, exactly as it was stored.
pub fn unreadable_text() -> Text? {
  @saved.read_again()
  if @saved.is_unreadable { return Storage.get(:unsent, book_key) }
  if latest_copy(:unsent) is some(text) { return text }
  if @saved_earlier.is_unreadable { return Storage.get(:local, book_key) }
  latest_copy(:local)
}

// The slot skips a text that it has copied before, which could leave another looking like the
// latest. If there's no room for this copy, the slot still won't save over the only one.
fn keep_as_latest(text: Str) {
  if latest_copy(:unsent) != text {
    _ = Storage.set(:unsent, copy_key((last_copy_number(:unsent) else 0) + 1), text)
  }

  @has_copy = is_any_copied()
}

fn is_any_copied() -> Bool {
  last_copy_number(:unsent) is not none or last_copy_number(:local) is not none
}

fn latest_copy(area: StorageArea) -> Text? {
  Storage.get(area, copy_key(try last_copy_number(area)))
}

fn last_copy_number(area: StorageArea) -> Int? {
  Storage.keys(area).filter_map(key => copy_number(key)).max()
}

fn copy_key(number: Int) -> Text {
  if number == 1 { first_copy_key } else { "{first_copy_key}.{number}" }
}

fn copy_number(key: Str) -> Int? {
  if key == first_copy_key { 1 } else { (try key.strip_prefix("{first_copy_key}.")).to_int() }
}
