// Which form is open, if any.
import ../rules/clip { Clip }
import ../rules/clip_entry { ClipEntry }
import ../rules/evidence { Source }

pub type Form = source(Source?) | new_clip(ClipEntry) | clip(Clip)

pub var form: Form? = none

pub fn open(chosen: Form) { @form = chosen }
pub fn close() { @form = none }
