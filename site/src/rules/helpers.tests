// Builds the dossiers that tests start from.
import ./chronology { Chronology, work_out }
import ./clip { Clip, Kind }
import ./dossier { Dossier, Painting }
import ./evidence { DateVerb, Fact }
import ./period { Day, Period }
import ./typed_period

pub fn dates(typed: Str) -> Period { typed_period.parse(typed) else panic("that isn't a date") }
pub fn day(typed: Str) -> Day { dates(typed).first }
pub fn dated(clip: Int, verb: DateVerb, typed: Str) -> Fact { :dated(clip, verb, dates(typed)) }

pub fn lasted(clip: Int, began: Str, ended: Str) -> List<Fact> {
  [dated(clip, :began, began), dated(clip, :ended, ended)]
}

// The `clips` get the ids 1, 2, 3 and so on, and the `temporary` ones the next. Each of the `facts`
// is a source of its own, and then so is each list in `sources`. Their titles are S1, S2, S3.
pub fn dossier_of(
  clips: [(Str, Kind)],
  facts: [Fact] = [],
  temporary: [(Str, Kind)] = [],
  sources: [List<Fact>] = [],
) -> Dossier {
  var dossier = Dossier(Painting { title: "Study" })
  for (name, kind) in clips { _ = dossier.add_clip(name, kind) }
  for (name, kind) in temporary { _ = dossier.add_clip(name, kind, is_temporary: true) }
  for i, given in facts.map(fact => [fact].list()) + sources {
    _ = dossier.add_source("S{i + 1}", "", given)
  }

  dossier
}

pub fn mark_temporary(edit dossier: Dossier, id: Int) {
  dossier.replace_clip(Clip { ..dossier.clip(id) else panic("no such clip"), is_temporary: true })
}

pub fn worked_out(dossier: Dossier) -> Chronology {
  work_out(dossier.clips, dossier.statements()) else panic("these agree")
}

pub fn source_titles(dossier: Dossier, ids: [Int]) -> Text {
  ids.filter_map(id => dossier.source(id)).map(source => "{source.title}").join(" ")
}

// Ann lends it in 1895, and hands it over to Bea by 1921. Any `extra` facts are S6 and so on.
pub fn sale(extra: List<Fact>) -> Dossier {
  facts: List<Fact> = [
    dated(3, :seen, "1895"), :linked(3, :within, 1), dated(1, :began, "1880"),
    :linked(1, :passed_to, 2), dated(2, :began, "by 1921"),
  ]
  dossier_of([("Ann", :purchase), ("Bea", :purchase), ("Museum", :loan)], facts + extra)
}
