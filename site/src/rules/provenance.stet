// Drafts the ownership history, and says no more than the evidence does.
import ./chain { Gap }
import ./chronology { Chronology }
import ./clip { Kind }
import ./dossier { Dossier }
import ./period { Period }

pub type Tone = plain | gap | nazi_era_gap

// `notes` has the numbers of the sources that the line cites.
pub data Line { text: Text, notes: List<Int> = [], tone: Tone = :plain }
pub data Section { heading: Text, lines: List<Line> }

pub fn draft(dossier: Dossier, chronology: Chronology) -> List<Section> {
  owners = chain.of(chronology, :ownership)
  keepers = chain.of(chronology, :custody)
  away = (keepers.placed + keepers.unplaced).filter(at => dossier.clips[at].kind != :possession)
  sections: List<Section> = [
    Section { heading: "Provenance", lines: history(dossier, chronology, owners) },
    Section {
      heading: "Other owners, whose place in the order isn't known",
      lines: owners.unplaced.map(at => entry(dossier, chronology, at)),
    },
    Section {
      heading: "Loans and other custody",
      lines: away.map(at => entry(dossier, chronology, at)),
    },
    Section { heading: "Sources", lines: bibliography(dossier) },
  ]
  sections.filter(section => not section.lines.is_empty())
}

fn history(dossier: Dossier, chronology: Chronology, owners: chain.Chain) -> List<Line> {
  gaps = owners.gaps(chronology)
  var lines = gaps.filter(gap => gap.after is none).map(gap => gap_line(dossier, gap))
  for at in owners.placed {
    next_gap = gaps.first_where(gap => gap.after == at)
    is_from_above = owners.placed.any(other => chronology.hands_over(other, at))
    lines.push(
      entry(dossier, chronology, at, is_from_above: is_from_above, has_ending: next_gap is not none)
    )
    if next_gap is some(gap) { lines.push(gap_line(dossier, gap)) }
  }

  lines
}

table arrival(kind: Kind) -> Str {
  :acquisition             => "acquired"
  :purchase                => "purchased"
  :inheritance             => "inherited"
  :gift                    => "received as a gift"
  :restitution             => "restituted"
  :artist                  => "the artist, first owned"
  :loan                    => "borrowed"
  :consignment             => "taken on consignment"
  :storage                 => "taken into storage"
  :seizure                 => "seized"
  :possession or :location => "received"
}

// An owner who hands over directly needs no ending, since the next line has its date.
fn entry(
  dossier: Dossier,
  chronology: Chronology,
  at: Size,
  is_from_above: Bool = false,
  has_ending: Bool = true,
) -> Line {
  clip = dossier.clips[at]
  span = chronology.span(at)
  origin = if is_from_above { " from the above" } else { "" }
  until = if has_ending { ending(span) } else { "" }
  Line {
    text: "{clip.name}, {arrival(clip.kind)}{origin} {span.start.phrase()}{until}.",
    notes: citations(dossier, clip.id),
  }
}

fn ending(span: chronology.Span) -> Text {
  end = span.end
  if not end.has_end() {
    return if end.first > span.start.first { "; until at least {end.first_text()}" } else { "" }
  }

  if end.name() is some(name) { "; until {name}" } else { "; until sometime {end.phrase()}" }
}

fn gap_line(dossier: Dossier, gap: Gap) -> Line {
  after = gap.after.map(at => "{dossier.clips[at].name}")
  before = gap.before.map(at => "{dossier.clips[at].name}")
  finding = match (after, before) {
    (some(from), some(to)) => "Gap: no direct transfer from {from} to {to} is documented."
    (none, some(_)) => "Gap: no earlier owner is established."
    (some(_), none) => "No later owner is established."
    (none, none) => "Gap: no owner is recorded."
  }

  text = "{finding} Others may have owned it {stretch(gap.dates)}."
  if gap.touches_nazi_era() {
    Line { text: "[{text} This overlaps 1933–1945.]", tone: :nazi_era_gap }
  } else {
    Line { text: "[{text}]", tone: :gap }
  }
}

pub fn stretch(dates: Period) -> Text {
  match (dates.has_start(), dates.has_end()) {
    (true, true) => dates.phrase()
    (true, false) => "from {dates.first_text()} on"
    (false, true) => "up to {dates.last_text()}"
    (false, false) => "at any time"
  }
}

fn citations(dossier: Dossier, clip: Int) -> List<Int> {
  dossier.sources
    .filter(source => not source.is_set_aside and source.mentions(clip))
    .map(source => dossier.number_of(source.id))
}

fn bibliography(dossier: Dossier) -> List<Line> {
  dossier.sources
    .filter(source => not source.is_set_aside and not source.facts.is_empty())
    .map(source => Line { text: "[{dossier.number_of(source.id)}] {source.title}" })
}

pub fn Line.marks(self) -> Text {
  if @notes.is_empty() { "" } else { " [{@notes.map(number => "{number}").join(", ")}]" }
}

pub fn as_text(dossier: Dossier, sections: [Section]) -> Text {
  painting = dossier.painting
  var lines: List<Text> = [painting.artist, painting.title, painting.details]
  lines.retain(line => not line.is_empty())
  for section in sections {
    lines += ["", section.heading]
    lines += section.lines.map(line => "{line.text}{line.marks()}")
  }

  lines.join("\n") + "\n"
}
