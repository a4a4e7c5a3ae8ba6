// The dossier that's open, and what follows from it.
import ../rules/blame
import ../rules/chronology { Chronology }
import ../rules/evidence { Statement }
import ../rules/sample

pub var dossier = sample.ferry()

pub live statements = @dossier.statements()
pub live verdict = blame.weigh(@dossier.clips, @statements)
pub live chronology: Chronology? = if @verdict is :agreed(found) { found } else { none }

pub live contradictions: List<List<Statement>> = if @verdict is :disputed(named, _) {
  named
} else {
  []
}

pub fn is_disputed(statement: Statement) -> Bool {
  @contradictions.any(named => named.has(statement))
}

pub fn set_aside(source: Int, is_set_aside: Bool) { @dossier.set_aside(source, is_set_aside) }
