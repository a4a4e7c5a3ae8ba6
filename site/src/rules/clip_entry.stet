// A new clip as it stands in a form, along with the first evidence for it.
import ./clip { Kind, Name, Track }
import ./dossier { Dossier, Refusal }
import ./evidence { DateVerb, Fact, Source }
import ./fact_entry { Mistake, read_dates }

// `previous` is the clip that it follows directly, and `owner` the ownership that it falls within.
// `source` is a title, which two sources may share. So one that's `picked` from the list has its id
// too. `venue` is where a temporary keeper had the painting.
pub data ClipEntry {
  name: Text = "",
  kind: Kind,
  is_temporary: Bool = false,
  venue: Text = "",
  began: Text = "",
  seen: Text = "",
  ended: Text = "",
  began_with_making: Bool = false,
  previous: Int? = none,
  owner: Int? = none,
  source: Text = "",
  picked: Int? = none,
}

pub fn ClipEntry.new(track: Track) -> ClipEntry { ClipEntry { kind: track.kinds()[0] } }

pub fn ClipEntry.asks_venue(self) -> Bool { @is_temporary and @kind.track == :custody }

fn ClipEntry.facts(self, clip: Int) -> List<Fact> {
  var facts = List<Fact>()
  typed_dates: List<(DateVerb, Text)> = [(:began, @began), (:seen, @seen), (:ended, @ended)]
  for (verb, typed) in typed_dates {
    if not typed.is_blank() { facts.push(:dated(clip, verb, read_dates(typed))) }
  }

  if @began_with_making { facts.push(:began_with_making(clip)) }
  if @previous is some(previous) { facts.push(:linked(previous, :passed_to, clip)) }
  if @owner is some(owner) { facts.push(:linked(clip, :within, owner)) }
  facts
}

fn ClipEntry.source_on_file(self, dossier: Dossier) -> Source? {
  if @picked is some(id) { return dossier.source(id) else fail Refusal.missing_source }
  namesakes = dossier.sources.filter(source => source.title == @source.trim())
  if namesakes.size > 1 {
    fail Mistake { message: "More than one source has that title. Pick one from the list." }
  }

  namesakes.first()
}

// The facts join the source that the entry names, or else start a new one.
pub fn ClipEntry.lay(self, edit dossier: Dossier) {
  clip = dossier.add_clip(read_name(@name), @kind, is_temporary: @is_temporary)
  var facts = @facts(clip)
  if @asks_venue() and Name.of(@venue.trim()) is some(name) {
    place = dossier.add_clip(name, :location, is_temporary: true)
    facts += [:linked(place, :began_with, clip), :linked(place, :ended_with, clip)]
  }

  if facts.is_empty() and @source.is_blank() { return }
  title = Name.of(@source.trim())
    else fail Mistake { message: "Name the source, since every date and link has to rest on one." }
  if @source_on_file(dossier) is some(source) {
    dossier.replace_source(Source { ..source, facts: source.facts + facts })
  } else {
    _ = dossier.add_source(title, "", facts)
  }
}

pub fn read_name(typed: Str) -> Name {
  Name.of(typed.trim()) else fail Mistake { message: "Enter a name." }
}
