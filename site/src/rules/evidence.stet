// A source is a document, and its facts are what the researcher takes it to say. The exact meaning
// of each fact is in meaning.stet.
import json { Json }
import ./clip { Name }
import ./period { Period }

pub table DateVerb | words: Str {
  seen             | "is recorded"
  throughout       | "lasted throughout"
  began            | "began"
  ended            | "ended"
}

pub table LinkVerb | words: Str {
  passed_to        | "was directly followed by"
  before           | "came before"
  within           | "fell within"
  began_with       | "began together with"
  ended_with       | "ended together with"
  began_during     | "began during"
  ended_during     | "ended during"
}

// A fact names clips by their ids.
pub type Fact =
  | made(dates: Period)
  | dated(clip: Int, verb: DateVerb, dates: Period)
  | linked(clip: Int, verb: LinkVerb, other: Int)
  | began_with_making(clip: Int)

pub fn Fact.mentions(self, id: Int) -> Bool {
  match self {
    :made(_) => false
    :dated(clip, _, _) | :began_with_making(clip) => clip == id
    :linked(clip, _, other) => clip == id or other == id
  }
}

pub fn Fact.dates(self) -> Period? {
  match self {
    :made(dates) | :dated(_, _, dates) => dates
    :linked(_, _, _) | :began_with_making(_) => none
  }
}

// A source that's set aside stays on file, but limits nothing.
pub data Source is Json {
  key id: Int,
  title: Name,
  note: Text = "",
  facts: List<Fact> = [],
  is_set_aside: Bool = false,
}

pub fn Source.mentions(self, id: Int) -> Bool { @facts.any(fact => fact.mentions(id)) }

// A statement is a fact together with the id of the source that gives it.
pub data Statement { source: Int, fact: Fact }

pub spec fn cites(statements: [Statement], source: Int) -> Bool {
  any statement in statements { statement.source == source }
}

pub fn source_ids(statements: [Statement]) -> List<Int> {
  claim every id: Int { result.has(id) == cites(statements, id) }

  var ids = List<Int>()
  for statement in statements {
    if not ids.has(statement.source) { ids.push(statement.source) }
  }

  ids
}
