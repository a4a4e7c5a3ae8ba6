import ./clip { Clip, Kind }
import ./dossier { Dossier, Painting }
import ./evidence { DateVerb, Fact }
import ./period { Day, Period }
import ./typed_period

pub fn dates(typed: Str) -> Period { typed_period.parse(typed) else panic("that isn't a date") }
pub fn day(typed: Str) -> Day { dates(typed).first }
pub fn dated(clip: Int, verb: DateVerb, typed: Str) -> Fact { :dated(clip, verb, dates(typed)) }

// The clips get the ids 1, 2, 3 and so on. Each fact has a source of its own: S1, S2, S3.
pub fn dossier_of(clips: [(Str, Kind)], facts: [Fact]) -> Dossier {
  var dossier = Dossier(Painting { title: "Study" })
  for (name, kind) in clips { _ = dossier.add_clip(name, kind) }
  for i, fact in facts { _ = dossier.add_source("S{i + 1}", "", [fact]) }
  dossier
}

pub fn mark_temporary(edit dossier: Dossier, id: Int) {
  dossier.replace_clip(Clip { ..dossier.clip(id) else panic("no such clip"), is_temporary: true })
}
