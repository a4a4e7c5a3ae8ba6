// Finds the statements behind a contradiction, or behind a limit on a date.
import ./chronology { Chronology, plainly_disagree, work_out }
import ./clip { Clip }
import ./evidence { DateVerb, Fact, Statement }
import ./glance
import ./meaning { is_allowed }
import ./network { Minute }
import ./period { Period, distant_future, distant_past }

pub spec fn is_impossible(clips: [Clip], statements: [Statement]) -> Bool {
  every times: List<Minute> { not is_allowed(times, clips, statements) }
}

// Returns a few of the statements that can't all be true, of which none can be spared, or none if
// the statements agree.
pub fn contradiction(clips: [Clip], statements: [Statement]) -> List<Statement>? {
  claim if result is some(named) {
    is_impossible(clips, named) and every statement in named { statements.has(statement) }
  }

  // The quicker tests can usually let off most of them first.
  suspects = fewest(statements, rest => glance.disagree(clips, rest))
    else fewest(
      statements,
      rest => may_disagree(clips, rest) and plainly_disagree(mentioned(clips, rest), rest),
    )
    else copy statements
  fewest(suspects, rest => surely_disagree(clips, rest))
}

fn may_disagree(clips: [Clip], statements: [Statement]) -> Bool {
  not glance.agree(mentioned(clips, statements), statements)
}

// Only the last of these tests has to put every clip in order.
fn surely_disagree(clips: [Clip], statements: [Statement]) -> Bool {
  claim if result { is_impossible(clips, statements) }

  glance.disagree(clips, statements)
    or (may_disagree(clips, statements)
      and work_out(mentioned(clips, statements), statements) is none
      and work_out(clips, statements) is none)
}

// A clip that no statement mentions can go anywhere, and would only slow the test down.
fn mentioned(clips: [Clip], statements: [Statement]) -> List<Clip> {
  clips.filter(clip => statements.any(statement => statement.fact.mentions(clip.id)))
}

// Drops statements for as long as the rest `disagree`. Returns none if they didn't to begin with.
fn fewest(statements: [Statement], disagree: pure fn([Statement]) -> Bool) -> List<Statement>? {
  claim if result is some(named) {
    disagree(named) and every statement in named { statements.has(statement) }
  }

  if not disagree(statements) { return none }

  // Most statements are innocent, so they're let off in batches, which shrink to one at a time.
  var named: List<Statement> = statements
  var batch = named.size
  while batch > 1 {
    batch = batch.ceil_div(2)
    var at: Size = 0
    while at < named.size {
      rest = named[..at] + named[min(at + batch, named.size)..]
      if disagree(rest) { named = rest } else { at += batch }
    }
  }

  named
}

// While there's a contradiction, no dating is allowed, so no dates are shown. The `sketch` leaves
// out a part of each, and serves only to keep the timeline's rows where they were.
pub type Verdict =
  | agreed(Chronology)
  | disputed(contradictions: List<List<Statement>>, sketch: Chronology)

pub spec fn times_named(contradictions: [List<Statement>], statement: Statement) -> Int {
  contradictions.count(named => named.has(statement))
}

pub fn weigh(clips: [Clip], statements: [Statement]) -> Verdict {
  claim match result {
    :agreed(found) => work_out(clips, statements) == found
    :disputed(contradictions, _) => not contradictions.is_empty()
      and every named in contradictions {
        is_impossible(clips, named) and every statement in named { statements.has(statement) }
      }
  }

  // One mistake can't set off a search for every statement that it clashes with.
  claim if result is :disputed(contradictions, _) {
    every statement: Statement { times_named(contradictions, statement) <= 2 }
  }

  // No contradiction goes unshown among the statements that aren't named.
  claim if result is :disputed(contradictions, sketch) {
    not is_impossible(clips, sketch.statements) and every statement in statements {
      sketch.statements.has(statement) or any named in contradictions { named.has(statement) }
    }
  }

  var contradictions = List<List<Statement>>()
  loop {
    rest = without_suspects(statements, contradictions)
    if worked_out(clips, rest) is some(found) {
      if contradictions.is_empty() { return :agreed(found) }

      // The rows stay put best if the older statements are kept, where that's enough.
      older = statements.filter(it => not contradictions.any(named => named.last() == it))
      sketch = if older == rest { found } else { worked_out(clips, older) else found }
      return :disputed(contradictions, sketch)
    }

    contradictions.push(contradiction(clips, rest) else panic("these statements disagree"))
  }
}

fn worked_out(clips: [Clip], statements: [Statement]) -> Chronology? {
  if glance.disagree(clips, statements) { none } else { work_out(clips, statements) }
}

// Leaves out some of each contradiction, so that the next search finds another. The mistake is
// likely to be among the statements that two have in common, and failing that it's the newest.
fn without_suspects(statements: [Statement], contradictions: [List<Statement>]) -> List<Statement> {
  claim if contradictions.is_empty() { result == statements }
  claim every statement in result {
    statements.has(statement) and times_named(contradictions, statement) <= 1
  }

  claim every statement in statements {
    result.has(statement) or any named in contradictions { named.has(statement) }
  }

  repeated = statements.filter(it => contradictions.count(named => named.has(it)) > 1)
  newest = contradictions
    .filter(named => not named.any(it => repeated.has(it)))
    .filter_map(named => named.last())
  statements.filter(it => not repeated.has(it) and not newest.has(it))
}

pub spec fn cites(statements: [Statement], source: Int) -> Bool {
  any statement in statements { statement.source == source }
}

pub spec fn stands_for(dispute: [Statement], named: [Statement]) -> Bool {
  (every statement in named { dispute.has(statement) })
    and every statement in dispute { cites(named, statement.source) }
}

// The same sources may disagree in several ways, which a reader takes as one dispute.
pub fn merged(contradictions: [List<Statement>]) -> List<List<Statement>> {
  // No contradiction is lost, and no dispute has a source that its contradiction doesn't.
  claim every named in contradictions {
    any dispute in result { stands_for(dispute, named) }
  }

  claim every dispute in result {
    any named in contradictions { stands_for(dispute, named) }
  }

  var by_sources = Map<List<Int>, List<Statement>>()
  for done, named in contradictions {
    invariant every ids, dispute in by_sources {
      (every id: Int { ids.has(id) == cites(dispute, id) })
        and any earlier in contradictions { stands_for(dispute, earlier) }
    }

    invariant every earlier in contradictions[..done] {
      any _, dispute in by_sources { stands_for(dispute, earlier) }
    }

    ids = source_ids(named)
    by_sources[ids] = united(by_sources.get(ids) else [], named)
  }

  by_sources.values()
}

fn united(dispute: [Statement], named: [Statement]) -> List<Statement> {
  claim every statement: Statement {
    result.has(statement) == (dispute.has(statement) or named.has(statement))
  }

  claim every id: Int {
    cites(result, id) == (cites(dispute, id) or cites(named, id))
  }

  var all: List<Statement> = dispute
  for statement in named {
    if not all.has(statement) { all.push(statement) }
  }

  all
}

// These are the ids of the sources that keep an edge from being any earlier, and any later.
pub data Grounds { earliest: List<Int>, latest: List<Int> }

// `verb` says which edge of the clip is meant, and `range` is what was worked out for it.
pub fn grounds(
  clips: [Clip],
  statements: [Statement],
  clip: Int,
  verb: DateVerb,
  range: Period,
) -> Grounds {
  var found = Grounds { earliest: [], latest: [] }
  if range.has_start() {
    earlier = Period { first: distant_past, last: range.first - 1 }
    found.earliest = sources_against(clips, statements, :dated(clip, verb, earlier))
  }

  if range.has_end() {
    later = Period { first: range.last + 1, last: distant_future }
    found.latest = sources_against(clips, statements, :dated(clip, verb, later))
  }

  found
}

// Supposes that the fact is true, and sees which sources object.
fn sources_against(clips: [Clip], statements: [Statement], fact: Fact) -> List<Int> {
  supposed = Statement { source: 0, fact }
  named = fewest(statements + [supposed], rest => plainly_disagree(mentioned(clips, rest), rest))
    else panic("the fact is outside the range")
  source_ids(named.filter(statement => statement != supposed))
}

pub fn source_ids(statements: [Statement]) -> List<Int> {
  claim every id: Int { result.has(id) == cites(statements, id) }

  var ids = List<Int>()
  for statement in statements {
    if not ids.has(statement.source) { ids.push(statement.source) }
  }

  ids
}
