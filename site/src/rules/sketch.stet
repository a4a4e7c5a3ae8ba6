// While the evidence contradicts itself, the timeline shows no dates, but its rows still need an
// order. A sketch is a chronology that serves only for that.
import ./blame { Verdict, keeps_the_unnamed }
import ./chronology { Chronology }
import ./clip { Clip }
import ./disagreement { work_out_quickly }
import ./evidence { Statement }

// The rows stay put best if only the newest statement of each contradiction is left out. Where that
// isn't enough, they go by what the search for contradictions was left with.
pub fn of(verdict: Verdict, clips: [Clip], statements: [Statement]) -> Chronology {
  claim if verdict is :disputed(contradictions, rest)
      and keeps_the_unnamed(rest, clips, statements, contradictions) {
    keeps_the_unnamed(result, clips, statements, contradictions)
  }

  match verdict {
    :agreed(found) => found
    :disputed(contradictions, rest) => {
      older = statements.filter(it => not contradictions.any(named => named.last() == it))
      if older == rest.statements { rest } else { work_out_quickly(clips, older) else rest }
    }
  }
}
