// The dossier that's open, and what follows from it.
import storage
import extra/undo
import ../rules/blame
import ../rules/chronology { Chronology }
import ../rules/dossier { Dossier }
import ../rules/evidence { Statement }
import ../rules/version { Version }
import ./archive

var history = undo.History<Dossier>.new()

// The history leads back from this painting's id and dossier. It's no use once another tab has
// changed or deleted the painting.
var last_saved: (Int, Dossier)? = none

live other_tabs = storage.watch(archive.shelf_key, on.outside_change: catch_up())

// Each tab has its own painting open, unless another tab has deleted it.
var wanted_id = archive.last_opened

pub live current: Version =
  archive.paintings.first_where(it => it.painting_id == @wanted_id) else archive.paintings[0]

pub live open_id = @current.painting_id
pub live dossier: Dossier = @current.contents()
pub live can_undo = @history.can_undo()
pub live can_redo = @history.can_redo()

pub live statements = @dossier.statements()
pub live verdict = blame.weigh(@dossier.clips, @statements)
pub live chronology: Chronology? = if @verdict is :agreed(found) { found } else { none }

pub live contradictions: List<List<Statement>> = match @verdict {
  :agreed(_) => []
  :disputed(named, _) => blame.merged(named)
}

pub fn is_disputed(statement: Statement) -> Bool {
  @contradictions.any(named => named.has(statement))
}

// Changes the newest saved copy of the painting, so another tab's work on it is kept too. A change
// is one step of Undo, and one that fails leaves the dossier as it was.
pub fn change_latest<E>(make_change: fn(edit Dossier) fails E) fails E {
  shown = copy @current
  catch_up()

  // If another tab has only just deleted this painting, the change mustn't land on a different one.
  change_from(if @open_id == shown.painting_id { copy @current } else { shown }, make_change)
}

// Changes the copy that's on the screen, so it's refused if another tab has saved a newer one. That
// suits a deletion, which could otherwise take with it something that the user never saw.
pub fn change_as_shown(make_change: fn(edit Dossier)) { change_from(copy @current, make_change) }

pub fn undo_change() {
  var changed = copy @dossier
  if @history.undo(edit changed) { save(copy @current, changed) }
}

pub fn redo_change() {
  var changed = copy @dossier
  if @history.redo(edit changed) { save(copy @current, changed) }
}

pub fn set_aside(source: Int, is_set_aside: Bool) {
  change_latest(it => it.set_aside(source, is_set_aside))
}

pub fn open(id: Int) {
  if id != @open_id { @history.clear() }
  @wanted_id = id
  archive.remember_opened(id)
}

pub fn add(added: Dossier) { open(archive.add(added)) }

// It's refused if the painting is no longer as it was `shown`.
pub fn remove(shown: Version) {
  @history.clear()
  if archive.paintings == [shown] { _ = archive.add(version.untitled()) }
  archive.save(Version { ..shown, dossier: none })
}

fn change_from<E>(base: Version, make_change: fn(edit Dossier) fails E) fails E {
  var changed = copy base.contents()
  make_change(edit changed)
  if changed == base.contents() { return }
  @history.record(base.contents())
  save(base, changed)
}

fn save(base: Version, changed: Dossier) {
  @last_saved = (base.painting_id, changed)
  archive.save(Version { ..base, dossier: changed })
  catch_up()
}

fn catch_up() {
  archive.look_again()
  if @last_saved != (@open_id, @dossier) { @history.clear() }
}
