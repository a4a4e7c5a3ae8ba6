// The dossier that's open, and what follows from it.
import ../rules/blame
import ../rules/chronology { Chronology }
import ../rules/sample

pub var dossier = sample.ferry()

pub live statements = @dossier.statements()
pub live verdict = blame.weigh(@dossier.clips, @statements)
pub live chronology: Chronology? = if @verdict is :agreed(found) { found } else { none }
