// What the browser has saved. rules/version.stet says how tabs share a painting. The keys are:
//
//   paintings/ID/TIME   one version of one painting
//   paintings           the shelf, which has the paintings that have no version yet
//   paintings.unread    a shelf that couldn't be read, as its slot copied it before saving over it
//   paintings.unread…   any later such copies, each with a number
//   last-opened         the id of the painting to open first
import json
import storage
import ../rules/dossier { Dossier }
import ../rules/sample
import ../rules/shelf { Shelf }
import ../rules/version { Version }

// The keys of the versions and of the copies begin with this too.
pub const shelf_key = "paintings"

live shelf_slot = storage.slot(shelf_key, Shelf([sample.ferry()]), shows_notice: false)
live opened_slot = storage.slot("last-opened", 0, shows_notice: false)

// These are the versions' texts by key, as this tab last saw them, and those that it could read.
var version_texts = texts_under("{shelf_key}/")
var on_file = decoded(@version_texts)

// A text that can't be read is kept until the user dismisses it.
var unreadable = find_unreadable()

// A change waits here, under its painting's id, while it can't be saved.
var unsaved = Map<Int, Version>()
pub var has_failed = false

live shelved = @shelf_slot.value.versions()
live versions = @unsaved.values() + @on_file.values() + @shelved

pub live paintings = version.current(@versions)
pub live refused = version.refused(@on_file)
pub live last_opened = @opened_slot.found else @shelf_slot.value.last_opened

// A save that runs out of room can leave one text under two keys.
pub live unreadable_texts = Set.of(@unreadable.values()).keys()

pub fn remember_opened(id: Int) { @opened_slot.set(id) }

// Takes in whatever has been saved since this tab last looked.
pub fn look_again() {
  @shelf_slot.read_again()
  take_in_versions(texts_under("{shelf_key}/"))
  @unreadable = find_unreadable()
}

// Only the texts that have changed are decoded.
fn take_in_versions(found: Map<Text, Text>) {
  fresh = decoded(found.filter((key, text) => @version_texts.get(key) != text))
  for key, known in copy @on_file {
    if found.get(key) == @version_texts.get(key) { continue }
    _ = @on_file.swap_remove(key)

    // Damage to the storage doesn't take work off the screen.
    if found.has(key) and not fresh.has(key) {
      _ = @unsaved.get_or_insert(known.painting_id, known)
    }
  }

  for key, arrived in fresh { @on_file[key] = arrived }
  @version_texts = found
}

// Gives each text that can't be read, under its key. It's a version, the shelf or a copy of that.
fn find_unreadable() -> Map<Text, Text> {
  var found = @version_texts.filter((key, _) => not @on_file.has(key))
  for key in Storage.keys(:local) {
    is_copy = key.starts_with("{shelf_key}.unread")
    if not (is_copy or (key == shelf_key and @shelf_slot.is_unreadable)) { continue }
    text = Storage.get(:local, key) else continue

    // The slot may not have heard yet that another tab has saved a good shelf.
    if is_copy or json.try_decode<Shelf>(text) is none { found[key] = text }
  }

  found
}

fn texts_under(prefix: Str) -> Map<Text, Text> {
  var found = Map<Text, Text>()
  for key in Storage.keys(:local).filter(key => key.starts_with(prefix)) {
    found[key] = Storage.get(:local, key) else continue
  }

  found
}

fn decoded(by_key: Map<Text, Text>) -> Map<Text, Version> {
  var found = Map<Text, Version>()
  for key, text in by_key { found[key] = json.try_decode<Version>(text) else continue }
  found
}

// Saves a new painting, and returns its id.
pub fn add(dossier: Dossier) -> Int {
  painting_id = new_id()
  save(Version { painting_id, dossier })
  painting_id
}

// Ids put the paintings in order, and tabs that know nothing of each other have to get different
// ones.
fn new_id() -> Int {
  spread = 1_000_000
  max(Clock.now().ms() * spread, version.highest_id(@versions)) + 1 + Random.below(spread)
}

// `changed` has the saves of the version that it was made from.
pub fn save(changed: Version) {
  @unsaved[changed.painting_id] = changed
  save_unsaved()
}

// Nothing is removed until the version that replaces it has been written.
fn save_unsaved() {
  look_again()
  for id, changed in copy @unsaved {
    saved = write_version(changed) else continue
    _ = @unsaved.swap_remove(id)
    remove_replaced(saved)
    take_off_shelf(id)
  }

  @has_failed = not @unsaved.is_empty()
  look_again()
}

// Returns the version as it was written, or none if the browser wouldn't take it.
fn write_version(changed: Version) -> Version? {
  saved = changed.saved_at(Clock.now().ms(), @on_file.values())
  key = "{shelf_key}/{saved.painting_id}/{saved.time()}"
  if Storage.set(:local, key, json.encode(saved)) { saved } else { none }
}

fn remove_replaced(saved: Version) {
  for key, earlier in @on_file {
    if saved.replaces(earlier) { _ = Storage.set(:local, key, none) }
  }
}

// A busy tab can only put back on the shelf what has a version by now, which does no harm. A shelf
// that can't be read is saved over too, whether or not it had this painting.
fn take_off_shelf(id: Int) {
  if not (@shelf_slot.is_unreadable or @shelf_slot.value.has(id)) { return }
  @shelf_slot.change(shelf => {
    shelf.remove(id)
    shelf.mark_as_changed()
  })
}

pub fn dismiss_refused(key: Str) { erase(key) }

pub fn dismiss_unreadable(dismissed: Str) {
  for key, text in find_unreadable() {
    if text == dismissed { erase(key) }
  }

  @unreadable = find_unreadable()
}

// Deletes what's under this key, and saves what's on the screen in its place.
fn erase(key: Str) {
  shelf = copy @shelf_slot.value
  _ = Storage.set(:local, key, none)
  if key == shelf_key { @shelf_slot.set(shelf) }
  save_unsaved()
}
