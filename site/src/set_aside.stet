// The saved sketchbooks that couldn't be read. Before a slot saves over one, it copies the text to
// "sketchbook.unread", and any later ones to "sketchbook.unread.2" and so on.
import page { StorageArea }

const first_key = "sketchbook.unread"

fn key_of(number: Int) -> Text {
  if number == 1 { first_key } else { "{first_key}.{number}" }
}

fn number_of(key: Str) -> Int? {
  if key == first_key { 1 } else { (try key.strip_prefix("{first_key}.")).to_int() }
}

fn last_number(area: StorageArea) -> Int? {
  Storage.keys(area).filter_map(key => number_of(key)).max()
}

pub fn has_any() -> Bool {
  last_number(:unsent) is not none or last_number(:local) is not none
}

pub fn latest(area: StorageArea) -> Text? { Storage.get(area, key_of(try last_number(area))) }

// The slot skips a text that it has copied before, which could leave another looking like the
// latest. If there's no room for this copy, the slot still won't save over the only one.
pub fn make_latest(text: Str) {
  if latest(:unsent) == text { return }
  _ = Storage.set(:unsent, key_of((last_number(:unsent) else 0) + 1), text)
}
