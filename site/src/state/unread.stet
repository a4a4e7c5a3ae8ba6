// Saved text that the page couldn't read. It's kept until the user dismisses it.
import json
import storage
import ../rules/shelf { Shelf }
import ./archive

// A version's text stays where it is. The shelf's stays until the next save, which copies it to
// this key, or to this with a number after it if an earlier text is there.
const copy_key = "{archive.shelf_key}.unread"

pub var texts = List<Text>()

live other_tabs = storage.watch(archive.shelf_key, on.outside_change: look_again())

task follow_saves {
  restart on archive.is_shelf_unreadable, archive.unreadable, archive.paintings

  look_again()
}

// A save that runs out of room can leave one text under two keys.
fn look_again() { @texts = Set.of(on_file().values()).keys() }

pub fn discard(dismissed: Str) {
  for key, text in on_file() {
    if text == dismissed { archive.discard(key) }
  }

  look_again()
}

// Gives each such text under its key.
fn on_file() -> Map<Text, Text> {
  var found = copy archive.unreadable
  for key in Storage.keys(:local) {
    text = Storage.get(:local, key) else continue
    if key.starts_with(copy_key) { found[key] = text }

    // The slot may not have heard yet that another tab has saved good work there.
    if key == archive.shelf_key
        and archive.is_shelf_unreadable
        and json.try_decode<Shelf>(text) is none {
      found[key] = text
    }
  }

  found
}
