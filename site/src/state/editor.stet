// Which form is open, if any.
import ../rules/evidence { Source }

pub type Form = source(Source?)

pub var form: Form? = none

pub fn open(chosen: Form) { @form = chosen }
pub fn close() { @form = none }
