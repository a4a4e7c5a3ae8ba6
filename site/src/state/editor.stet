// Which form is open, if any.
import ../rules/clip { Clip }
import ../rules/clip_entry { ClipEntry }
import ../rules/dossier { Painting }
import ../rules/evidence { Source }
import ./desk

pub type Form = source(Source?) | new_clip(ClipEntry) | clip(Clip) | painting(Painting?)

pub var form: Form? = none

pub fn open(chosen: Form) { @form = chosen }
pub fn close() { @form = none }

task close_with_painting {
  restart on desk.open_id

  close()
}
