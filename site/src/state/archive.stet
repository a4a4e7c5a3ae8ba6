// The paintings that the browser has saved. rules/version.stet says how tabs share them.
import json
import storage
import ../rules/dossier { Dossier }
import ../rules/sample
import ../rules/shelf { Shelf }
import ../rules/version { Version }

// Each version's key begins with this too.
pub const shelf_key = "paintings"

live shelf_slot = storage.slot(shelf_key, Shelf([sample.ferry()]), shows_notice: false)
live opened_slot = storage.slot("last-opened", 0, shows_notice: false)

// These are the versions by key, as they were when this tab last looked, and those it could read.
var texts = stored_texts()
var on_file = decoded(@texts)

// A change waits here, under its painting's id, while it can't be saved.
var unsaved = Map<Int, Version>()
pub var has_failed = false

live shelved = @shelf_slot.value.versions()
live versions = @unsaved.values() + @on_file.values() + @shelved

pub live paintings = version.current(@versions)
pub live refused = version.refused(@on_file)
pub live unreadable = @texts.filter((key, _) => not @on_file.has(key))
pub live is_shelf_unreadable = @shelf_slot.is_unreadable
pub live last_opened = @opened_slot.found else @shelf_slot.value.last_opened

pub fn remember_opened(id: Int) { @opened_slot.set(id) }

// Saves a new painting, and returns its id.
pub fn add(dossier: Dossier) -> Int {
  painting_id = new_id()
  save(Version { painting_id, dossier })
  painting_id
}

// Ids put the paintings in order, and tabs that know nothing of each other have to get different
// ones.
fn new_id() -> Int {
  spread = 1_000_000
  max(Clock.now().ms() * spread, version.highest_id(@versions)) + 1 + Random.below(spread)
}

pub fn look_again() {
  @shelf_slot.read_again()
  found = stored_texts()
  fresh = decoded(found.filter((key, text) => @texts.get(key) != text))
  for key, known in copy @on_file {
    if found.get(key) == @texts.get(key) { continue }
    _ = @on_file.swap_remove(key)

    // Damage to the storage doesn't take work off the screen.
    if found.has(key) and not fresh.has(key) {
      _ = @unsaved.get_or_insert(known.painting_id, known)
    }
  }

  for key, arrived in fresh { @on_file[key] = arrived }
  @texts = found
}

// `changed` has the saves of the version that it was made from.
pub fn save(changed: Version) {
  @unsaved[changed.painting_id] = changed
  save_unsaved()
}

fn save_unsaved() {
  look_again()
  @has_failed = false
  for id, changed in copy @unsaved {
    saved = changed.saved_at(Clock.now().ms(), @on_file.values())
    if not Storage.set(:local, "{shelf_key}/{id}/{saved.time()}", json.encode(saved)) {
      @has_failed = true
      continue
    }

    _ = @unsaved.swap_remove(id)
    for key, earlier in @on_file {
      if saved.replaces(earlier) { _ = Storage.set(:local, key, none) }
    }

    // A busy tab can only put back on the shelf what has a version by now, which does no harm. The
    // slot keeps a copy of any text that it couldn't read.
    if @is_shelf_unreadable or @shelf_slot.value.has(id) {
      @shelf_slot.change(shelf => {
        shelf.remove(id)
        shelf.mark_as_changed()
      })
    }
  }

  look_again()
}

// Deletes a refused version or an unreadable text, and saves what's on the screen in its place.
pub fn discard(key: Str) {
  shelf = copy @shelf_slot.value
  _ = Storage.set(:local, key, none)
  if key == shelf_key { @shelf_slot.set(shelf) }
  save_unsaved()
}

fn stored_texts() -> Map<Text, Text> {
  var found = Map<Text, Text>()
  for key in Storage.keys(:local).filter(key => key.starts_with("{shelf_key}/")) {
    found[key] = Storage.get(:local, key) else continue
  }

  found
}

fn decoded(by_key: Map<Text, Text>) -> Map<Text, Version> {
  var found = Map<Text, Version>()
  for key, text in by_key { found[key] = json.try_decode<Version>(text) else continue }
  found
}
