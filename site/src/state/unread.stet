// Saved text that the page couldn't read. It's kept until the user dismisses it.
import json
import storage
import ../rules/shelf { Shelf }
import ./desk

// The text stays under the desk's key until the next save. That copies it to this key, or to this
// with a number after it if an earlier text is there.
const copy_key = "{desk.storage_key}.unread"

pub var texts = List<Text>()

live other_tabs = storage.watch(desk.storage_key, on.outside_change: look_again())

task follow_saves {
  restart on desk.is_unreadable, desk.folders

  look_again()
}

// A save that runs out of room can leave one text under two keys.
fn look_again() { @texts = Set.of(on_file().values()).keys() }

pub fn discard(dismissed: Str) {
  for key, text in on_file() {
    if text != dismissed { continue }
    if key == desk.storage_key { desk.save_afresh() } else { _ = Storage.set(:local, key, none) }
  }

  look_again()
}

// Gives each such text under its key.
fn on_file() -> Map<Text, Text> {
  var found = Map<Text, Text>()
  for key in Storage.keys(:local) {
    text = Storage.get(:local, key) else continue
    if key.starts_with(copy_key) { found[key] = text }

    // The desk may not have heard yet that another tab has saved good work there.
    if key == desk.storage_key and desk.is_unreadable and json.try_decode<Shelf>(text) is none {
      found[key] = text
    }
  }

  found
}
