// A new clip as it stands in a form, along with the first evidence for it.
import ./clip { Kind, Name, Track }
import ./dossier { Dossier }
import ./evidence { DateVerb, Fact, Source }
import ./fact_entry { Mistake, read_dates }

// `previous` is the clip that it follows directly, and `owner` the ownership that it falls within.
pub data ClipEntry {
  name: Text = "",
  kind: Kind,
  began: Text = "",
  seen: Text = "",
  ended: Text = "",
  previous: Int? = none,
  owner: Int? = none,
  source: Text = "",
}

pub fn ClipEntry.new(track: Track) -> ClipEntry { ClipEntry { kind: track.kinds()[0] } }

fn ClipEntry.facts(self, clip: Int) -> List<Fact> {
  var facts = List<Fact>()
  typed_dates: List<(DateVerb, Text)> = [(:began, @began), (:seen, @seen), (:ended, @ended)]
  for (verb, typed) in typed_dates {
    if not typed.is_blank() { facts.push(:dated(clip, verb, read_dates(typed))) }
  }

  if @previous is some(previous) { facts.push(:linked(previous, :passed_to, clip)) }
  if @owner is some(owner) { facts.push(:linked(clip, :within, owner)) }
  facts
}

// The facts join the source that has the entry's title, or else start a new one.
pub fn ClipEntry.lay(self, edit dossier: Dossier) {
  facts = @facts(dossier.add_clip(read_name(@name), @kind))
  if facts.is_empty() and @source.is_blank() { return }
  title = Name.of(@source.trim())
    else fail Mistake { message: "Name the source, since every date and link has to rest on one." }
  if dossier.sources.first_where(source => source.title == title) is some(source) {
    dossier.replace_source(Source { ..source, facts: source.facts + facts })
  } else {
    _ = dossier.add_source(title, "", facts)
  }
}

pub fn read_name(typed: Str) -> Name {
  Name.of(typed.trim()) else fail Mistake { message: "Enter a name." }
}
