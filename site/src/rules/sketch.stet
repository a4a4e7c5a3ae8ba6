// While the evidence contradicts itself, the timeline shows no dates, but its rows still need an
// order. A sketch is a chronology that serves only for that.
import ./chronology { Chronology }
import ./disagreement { work_out_quickly }
import ./evidence { Statement }

// The rows stay put best if only the newest statement of each contradiction is left out. Where that
// isn't enough, they go by the `rest`, which the search for contradictions was left with.
pub fn of(
  statements: [Statement],
  contradictions: [List<Statement>],
  take rest: Chronology,
) -> Chronology {
  older = statements.filter(it => not contradictions.any(named => named.last() == it))
  if older == rest.statements { rest } else { work_out_quickly(rest.clips, older) else rest }
}
