// The dossier that's open, and what follows from it.
import storage
import extra/undo
import ../rules/blame
import ../rules/chronology { Chronology }
import ../rules/dossier { Dossier }
import ../rules/evidence { Statement }
import ../rules/shelf { Folder }
import ../rules/version { Current, Version }
import ./archive

var history = undo.History<Dossier>.new()

// The history leads back from this. It's no use once another tab has changed or deleted the
// painting.
var last_saved: Folder? = none

live other_tabs = storage.watch(archive.shelf_key, on.outside_change: catch_up())

// Each tab has its own painting open, unless another tab has deleted it.
var wanted_id = archive.last_opened

pub live current: Current =
  archive.paintings.first_where(it => it.folder.id == @wanted_id) else archive.paintings[0]

pub live folders = archive.paintings.map(it => it.folder)
pub live open_id = @current.folder.id
pub live dossier = @current.folder.dossier
pub live can_undo = @history.can_undo()
pub live can_redo = @history.can_redo()

pub live statements = @dossier.statements()
pub live verdict = blame.weigh(@dossier.clips, @statements)
pub live chronology: Chronology? = if @verdict is :agreed(found) { found } else { none }

pub live contradictions: List<List<Statement>> = match @verdict {
  :agreed(_) => []
  :disputed(named, _) => blame.merged(named)
}

pub fn is_disputed(statement: Statement) -> Bool {
  @contradictions.any(named => named.has(statement))
}

// Makes a change as one step of Undo. One that fails leaves the dossier as it was.
pub fn change<E>(make_change: fn(edit Dossier) fails E) fails E {
  shown = copy @current
  catch_up()

  // If another tab has only just deleted this painting, the change mustn't land on a different one.
  change_from(if @open_id == shown.folder.id { copy @current } else { shown }, make_change)
}

// This starts from what was on the screen, so it's refused if that had been changed elsewhere.
// Otherwise it could take with it something that the user never saw.
pub fn take_out(make_change: fn(edit Dossier)) { change_from(copy @current, make_change) }

pub fn undo_change() {
  var changed = copy @dossier
  if @history.undo(edit changed) { save(copy @current, changed) }
}

pub fn redo_change() {
  var changed = copy @dossier
  if @history.redo(edit changed) { save(copy @current, changed) }
}

pub fn set_aside(source: Int, is_set_aside: Bool) {
  change(it => it.set_aside(source, is_set_aside))
}

pub fn open(id: Int) {
  if id != @open_id { @history.clear() }
  @wanted_id = id
  archive.remember_opened(id)
}

pub fn add(added: Dossier) { open(file(added)) }

// It's refused if the painting is no longer as it was `shown`.
pub fn remove(shown: Current) {
  @history.clear()
  if archive.paintings == [shown] { _ = file(version.untitled()) }
  archive.save(shown.changed_to(none))
}

fn file(added: Dossier) -> Int {
  id = archive.new_id()
  archive.save(Version { painting: id, dossier: added })
  id
}

fn change_from<E>(base: Current, make_change: fn(edit Dossier) fails E) fails E {
  var changed = copy base.folder.dossier
  make_change(edit changed)
  if changed == base.folder.dossier { return }
  @history.record(base.folder.dossier)
  save(base, changed)
}

fn save(base: Current, changed: Dossier) {
  @last_saved = Folder { id: base.folder.id, dossier: changed }
  archive.save(base.changed_to(changed))
  catch_up()
}

fn catch_up() {
  archive.look_again()
  if @current.folder != @last_saved { @history.clear() }
}
