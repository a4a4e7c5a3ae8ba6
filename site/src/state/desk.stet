// The dossier that's open, and what follows from it.
import storage
import extra/undo
import ../rules/blame
import ../rules/chronology { Chronology }
import ../rules/dossier { Dossier }
import ../rules/evidence { Statement }
import ../rules/sample
import ../rules/shelf { Folder, Shelf }

pub const storage_key = "paintings"

var history = undo.History<Dossier>.new()

// The history leads back from this. It's no use once another tab has changed or deleted the
// painting.
var last_saved: Folder? = none

live store = storage.slot(
  storage_key,
  Shelf(sample.ferry()),
  on.outside_change: if @folder != @last_saved { @history.clear() },
)

// Each tab has its own painting open.
var wanted_id = @store.value.last_opened
live folder: Folder = @store.value.folder_or_first(@wanted_id)

pub live folders = @store.value.folders
pub live open_id = @folder.id
pub live dossier = @folder.dossier
pub live is_unreadable = @store.is_unreadable
pub live can_undo = @history.can_undo()
pub live can_redo = @history.can_redo()

pub live statements = @dossier.statements()
pub live verdict = blame.weigh(@dossier.clips, @statements)
pub live chronology: Chronology? = if @verdict is :agreed(found) { found } else { none }

pub live contradictions: List<List<Statement>> = match @verdict {
  :agreed(_) => []
  :disputed(named, _) => blame.merged(named)
}

pub fn is_disputed(statement: Statement) -> Bool {
  @contradictions.any(named => named.has(statement))
}

// Makes a change as one step of Undo. One that fails leaves the dossier as it was.
pub fn change<E>(make_change: fn(edit Dossier) fails E) fails E {
  meant_id = @open_id
  var changed = newest()

  // Another tab has only just deleted this painting, and the change mustn't land on a different
  // one.
  if @open_id != meant_id { return }

  make_change(edit changed)
  if changed == @dossier { return }
  @history.record(@dossier)
  save(changed)
}

pub fn undo_change() {
  var changed = newest()
  if @history.undo(edit changed) { save(changed) }
}

pub fn redo_change() {
  var changed = newest()
  if @history.redo(edit changed) { save(changed) }
}

pub fn set_aside(source: Int, is_set_aside: Bool) {
  change(it => it.set_aside(source, is_set_aside))
}

pub fn open(id: Int) {
  if id != @open_id { @history.clear() }
  @wanted_id = id
  @store.change(shelf => shelf.last_opened = id)
}

pub fn add(added: Dossier) { open(@store.change(shelf => shelf.add(added))) }

pub fn remove(id: Int) {
  @history.clear()
  @store.change(shelf => shelf.remove(id))
}

// Saves what's on the desk in place of text that can't be read, and keeps no copy of that text.
pub fn save_afresh() {
  shelf = copy @store.value
  _ = Storage.set(:local, storage_key, none)
  @store.set(shelf)
}

fn newest() -> Dossier {
  @store.read_again()
  @dossier
}

fn save(changed: Dossier) {
  updated = Folder { id: @folder.id, dossier: changed }
  @store.change(shelf => shelf.put_back(updated))
  @last_saved = updated
}
