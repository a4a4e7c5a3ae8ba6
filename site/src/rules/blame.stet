// Finds the statements behind each contradiction.
import ./chronology { Chronology, work_out }
import ./clip { Clip }
import ./disagreement { fewest, is_found, is_impossible, work_out_quickly }
import ./evidence { Statement, cites, source_ids }
import ./sketch

// Returns a few of the statements that can't all be true, of which none can be spared, or none if
// the statements agree.
pub fn contradiction(clips: [Clip], statements: [Statement]) -> List<Statement>? {
  claim if result is some(named) {
    is_impossible(clips, named) and every statement in named { statements.has(statement) }
  }

  // The least effort that finds the disagreement lets off most statements quickly. It may keep some
  // that aren't needed, so the last pass takes the effort that misses nothing.
  suspects = fewest(statements, rest => is_found(clips, rest, :at_a_glance))
    else fewest(statements, rest => is_found(clips, rest, :pair_by_pair))
    else copy statements
  fewest(suspects, rest => is_found(clips, rest, :in_every_order))
}

// While there's a contradiction, no dating is allowed, so no dates are shown. The `sketch` serves
// only to keep the timeline's rows in order.
pub type Verdict =
  | agreed(Chronology)
  | disputed(contradictions: List<List<Statement>>, sketch: Chronology)

pub spec fn times_named(contradictions: [List<Statement>], statement: Statement) -> Int {
  contradictions.count(named => named.has(statement))
}

pub fn weigh(clips: [Clip], statements: [Statement]) -> Verdict {
  claim match result {
    :agreed(found) => work_out(clips, statements) == found
    :disputed(contradictions, _) => not contradictions.is_empty()
      and every named in contradictions {
        is_impossible(clips, named) and every statement in named { statements.has(statement) }
      }
  }

  // One mistake can't set off a search for every statement that it clashes with.
  claim if result is :disputed(contradictions, _) {
    every statement: Statement { times_named(contradictions, statement) <= 2 }
  }

  // No contradiction goes unshown among the statements that aren't named.
  claim if result is :disputed(contradictions, sketched) {
    not is_impossible(clips, sketched.statements) and every statement in statements {
      sketched.statements.has(statement) or any named in contradictions { named.has(statement) }
    }
  }

  (contradictions, rest) = search(clips, statements)
  if contradictions.is_empty() { return :agreed(rest) }
  :disputed(contradictions, sketch.of(statements, contradictions, rest))
}

// Finds one contradiction after another, and then what follows from the statements that are left.
fn search(clips: [Clip], statements: [Statement]) -> (List<List<Statement>>, Chronology) {
  var contradictions = List<List<Statement>>()
  loop {
    rest = without_suspects(statements, contradictions)
    if work_out_quickly(clips, rest) is some(found) { return (contradictions, found) }
    contradictions.push(contradiction(clips, rest) else panic("these statements disagree"))
  }
}

// Leaves out some of each contradiction, so that the next search finds another. The mistake is
// likely to be among the statements that two have in common, and failing that it's the newest.
fn without_suspects(statements: [Statement], contradictions: [List<Statement>]) -> List<Statement> {
  claim if contradictions.is_empty() { result == statements }
  claim every statement in result {
    statements.has(statement) and times_named(contradictions, statement) <= 1
  }

  claim every statement in statements {
    result.has(statement) or any named in contradictions { named.has(statement) }
  }

  repeated = statements.filter(it => contradictions.count(named => named.has(it)) > 1)
  newest = contradictions
    .filter(named => not named.any(it => repeated.has(it)))
    .filter_map(named => named.last())
  statements.filter(it => not repeated.has(it) and not newest.has(it))
}

pub spec fn stands_for(dispute: [Statement], named: [Statement]) -> Bool {
  (every statement in named { dispute.has(statement) })
    and every statement in dispute { cites(named, statement.source) }
}

// The same sources may disagree in several ways, which a reader takes as one dispute.
pub fn merged(contradictions: [List<Statement>]) -> List<List<Statement>> {
  // No contradiction is lost, and no dispute has a source that its contradiction doesn't.
  claim every named in contradictions {
    any dispute in result { stands_for(dispute, named) }
  }

  claim every dispute in result {
    any named in contradictions { stands_for(dispute, named) }
  }

  var by_sources = Map<List<Int>, List<Statement>>()
  for done, named in contradictions {
    invariant every ids, dispute in by_sources {
      (every id: Int { ids.has(id) == cites(dispute, id) })
        and any earlier in contradictions { stands_for(dispute, earlier) }
    }

    invariant every earlier in contradictions[..done] {
      any _, dispute in by_sources { stands_for(dispute, earlier) }
    }

    ids = source_ids(named)
    by_sources[ids] = united(by_sources.get(ids) else [], named)
  }

  by_sources.values()
}

fn united(dispute: [Statement], named: [Statement]) -> List<Statement> {
  claim every statement: Statement {
    result.has(statement) == (dispute.has(statement) or named.has(statement))
  }

  claim every id: Int {
    cites(result, id) == (cites(dispute, id) or cites(named, id))
  }

  var all: List<Statement> = dispute
  for statement in named {
    if not all.has(statement) { all.push(statement) }
  }

  all
}
