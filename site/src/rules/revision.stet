// A form stays open for a while, and another tab may change what it shows meanwhile. So a form
// saves only the fields that were changed in it.
import ./clip { Clip }
import ./dossier { Dossier, Painting, Refusal }

// Chooses a field's value, from what it was when the form opened, what the form has and what's
// saved.
pub fn reconciled<T: Equal + Copy>(opened: T, entered: T, on_file: T) -> T {
  // Neither tab's change is lost, and it's refused only if they can't both be kept.
  claim if succeeds and on_file != opened { result == on_file }
  claim if succeeds and entered != opened { result == entered }
  claim fails == (entered != opened and on_file != opened and entered != on_file)

  if entered == opened { return on_file }
  if on_file != opened and on_file != entered { fail Refusal.changed_elsewhere }
  entered
}

pub fn save_clip(edit dossier: Dossier, opened: Clip, entered: Clip) {
  on_file = dossier.clip(opened.id) else fail Refusal.missing_clip
  dossier.replace_clip(Clip {
    id: opened.id,
    name: reconciled(opened.name, entered.name, on_file.name),
    kind: reconciled(opened.kind, entered.kind, on_file.kind),
    is_temporary: reconciled(opened.is_temporary, entered.is_temporary, on_file.is_temporary),
  })
}

pub fn save_painting(edit dossier: Dossier, opened: Painting, entered: Painting) {
  on_file = dossier.painting
  dossier.painting = Painting {
    title: reconciled(opened.title, entered.title, on_file.title),
    artist: reconciled(opened.artist, entered.artist, on_file.artist),
    details: reconciled(opened.details, entered.details, on_file.details),
  }
}
