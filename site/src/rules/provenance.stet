// Drafts the ownership history, and says no more than the evidence does.
import ./chain { Chain, Gap, nazi_era }
import ./chronology { Chronology }
import ./citations { Citer, Stated, fits_notes, follows_from }
import ./clip { Clip, Kind }
import ./dossier { Dossier }
import ./limits { end, in_order, making, on_or_after, on_or_before, start }
import ./loans
import ./meaning
import ./network { Limit, Minute }
import ./period { Day, Period, day_at }

pub type Tone = plain | gap | nazi_era_gap

// `notes` has the numbers of the sources that the line cites. An owner's or a keeper's line has the
// position of its `clip`, and a loan's has those of any `town` and `lender` that it names.
pub data Line {
  text: Text,
  notes: List<Int> = [],
  tone: Tone = :plain,
  clip: Size? = none,
  town: Size? = none,
  lender: Size? = none,
}

pub data Section { heading: Text, lines: List<Line> }

const history_heading = "Provenance"
const other_owners_heading = "Other owners, whose place in the order isn't known"
const custody_heading = "Loans and other custody"
const exhibited_heading = "Exhibited"

// A clip's line opens with its name, any town, and how it came by the painting.
pub spec fn Line.opening(self, chronology: Chronology, at: Size) -> [u8] {
  require at < chronology.clips.size

  clip = chronology.clips[at]
  venue = if @town is some(place) and chronology.clips.get(place) is some(stay) {
    stay.name.bytes + ", "
  } else {
    []
  }

  clip.name.bytes + ", " + venue + arrival(clip.kind, chronology.follows_another(at))
}

pub spec fn Line.names(self, chronology: Chronology, at: Size) -> Bool {
  at < chronology.clips.size and @text.bytes.starts_with(@opening(chronology, at))
}

pub spec fn Line.says_from_above(self, chronology: Chronology, at: Size) -> Bool {
  at < chronology.clips.size
    and @text.bytes.starts_with(@opening(chronology, at) + " from the above")
}

// Only a loan's line names a town or a lender, and a lender ends the sentence. Each had the
// painting throughout the loan, and the line's sources show that the loan's days fell within
// theirs. No seizure can have come between the lender and the loan.
pub spec fn Line.credits(self, dossier: Dossier, chronology: Chronology, at: Size) -> Bool {
  require at < chronology.clips.size

  (chronology.clips[at].kind == :loan or (@town is none and @lender is none))
    and (if @town is some(place) {
      loans.fits(chronology, at, place, :place) and @bears_out(dossier, chronology, at, place)
    })
    and if @lender is some(owner) {
      loans.fits(chronology, at, owner, :ownership)
        and loans.was_free_to_lend(chronology, at, owner)
        and @bears_out(dossier, chronology, at, owner)
        and @ends_with_lender(chronology.clips[owner].name)
    }
}

spec fn Line.bears_out(
  self,
  dossier: Dossier,
  chronology: Chronology,
  loan: Size,
  at: Size,
) -> Bool {
  every times: List<Minute> {
    if follows_from(chronology, dossier) and fits_notes(times, dossier, @notes) {
      meaning.has_days_within(times, loan, at)
    }
  }
}

spec fn Line.ends_with_lender(self, name: Str) -> Bool {
  @text.bytes.ends_with("; lent by ".bytes + name + if name.ends_with(".") { "" } else { "." })
}

// The line gives these dates as a gap, and warns of them just if they touch 1933–1945.
pub spec fn Line.states_gap(self, dates: Period) -> Bool {
  is_flagged = dates.first <= nazi_era.last and nazi_era.first <= dates.last
  close = if is_flagged { ". This overlaps 1933–1945.]" } else { ".]" }
  @tone == (if is_flagged { Tone.nazi_era_gap } else { Tone.gap })
    and stretch(dates) returns _
    and @text.bytes.ends_with(" Others may have owned it ".bytes + stretch(dates) + close)
}

pub spec fn has_gap_on(lines: [Line], day: Day) -> Bool {
  any line in lines {
    any dates: Period { dates.has(day) and line.states_gap(dates) }
  }
}

// The painting exists on this day of a dating, and has no recorded owner.
pub spec fn is_unowned(times: [Minute], clips: [Clip], day: Day) -> Bool {
  day_at(meaning.made(times)) <= day and every at in 0..clips.size {
    clips[at].track() != :ownership or not meaning.holds_on(times, at, day)
  }
}

pub spec fn has_entry(lines: [Line], at: Int) -> Bool {
  any line in lines { line.clip == at }
}

// Each line is about one of the clips at these positions, in the same order.
spec fn are_entries(lines: [Line], chronology: Chronology, positions: [Size]) -> Bool {
  lines.size == positions.size
    and every i, at in positions { lines[i].clip == at and lines[i].names(chronology, at) }
}

pub spec fn give_due_credit(lines: [Line], dossier: Dossier, chronology: Chronology) -> Bool {
  every line in lines {
    if line.clip is some(at) {
      at < chronology.clips.size and line.credits(dossier, chronology, at)
    }
  }
}

// The line is a gap or an owner's. An owner's comes straight after another only where there was a
// direct handover, and says "from the above" just there.
pub spec fn belongs_in_history(lines: [Line], i: Int, chronology: Chronology) -> Bool {
  require 0 <= i < lines.size

  at = lines[i].clip else return lines[i].tone != :plain
  clip = chronology.clips.get(at) else return false
  above = if i == 0 { none } else { lines[i - 1].clip }
  clip.track() == :ownership
    and lines[i].names(chronology, at)
    and lines[i].says_from_above(chronology, at) == (above is not none)
    and if above is some(giver) { chronology.hands_over(giver, at) }
}

// Each line is a clip's, and says "from the above" just if the one above is known to hand over to
// it.
pub spec fn state_handovers(lines: [Line], chronology: Chronology) -> Bool {
  every i, line in lines {
    line.clip is some(at)
      and line.says_from_above(chronology, at)
        == (i > 0 and lines[i - 1].clip is some(giver) and chronology.hands_over(giver, at))
  }
}

pub fn draft(dossier: Dossier, chronology: Chronology) -> List<Section> {
  claim result.size > 0 and result[0].heading == history_heading

  // A day without a recorded owner, in any dating, lies within a gap that's printed.
  claim every times: List<Minute> {
    every day: Day {
      if chronology.network.allows(times) and is_unowned(times, chronology.clips, day) {
        has_gap_on(result[0].lines, day)
      }
    }
  }

  // The history has the owners in the order of the evidence, with gaps and nothing else between.
  claim result[0].lines.filter_map(line => line.clip) == chain.of(chronology, :ownership).placed
  claim every i in 0..result[0].lines.size { belongs_in_history(result[0].lines, i, chronology) }

  // The other owners have their handovers too, and no gaps.
  claim every section in result {
    if section.heading == other_owners_heading { state_handovers(section.lines, chronology) }
  }

  // No borrower is printed among the owners, and no owner anywhere else.
  claim every section in result {
    every line in section.lines {
      if line.clip is some(at) {
        line.names(chronology, at)
          and if chronology.clips[at].track() == :ownership {
            section.heading == history_heading or section.heading == other_owners_heading
          } else if chronology.clips[at].is_temporary and chronology.clips[at].kind == :loan {
            section.heading == exhibited_heading
          } else {
            section.heading == custody_heading
          }
      }
    }
  }

  // What a line says of a town or a lender is true, and rests on the sources that it cites.
  claim every section in result { give_due_credit(section.lines, dossier, chronology) }

  // No owner and no loan is left out.
  claim every at, clip in chronology.clips {
    if clip.track() == :ownership or clip.kind == :loan {
      any section in result { has_entry(section.lines, at) }
    }
  }

  citer = Citer(dossier)
  owners = chain.of(chronology, :ownership)
  apart = chain.in_runs(chronology, owners.unplaced)
  (kept, shown) = (other_custody(chronology), exhibitions(chronology))
  sections: List<Section> = [
    Section { heading: history_heading, lines: history(citer, chronology, owners) },
    Section { heading: other_owners_heading, lines: other_owners(citer, chronology, apart) },
    Section { heading: custody_heading, lines: entries(citer, chronology, kept) },
    Section { heading: exhibited_heading, lines: entries(citer, chronology, shown) },
    Section { heading: "Sources", lines: bibliography(dossier) },
  ]
  prove every at in owners.placed { has_entry(sections[0].lines, at) }
  prove every at, clip in chronology.clips {
    if clip.track() == :ownership {
      has_entry(sections[0].lines, at) or has_entry(sections[1].lines, at)
    }
  }

  prove every at, clip in chronology.clips {
    if clip.kind == :loan { kept.has(at) or shown.has(at) }
  }

  prove every at in kept { has_entry(sections[2].lines, at) }
  prove every at in shown { has_entry(sections[3].lines, at) }
  sections.filter(section => not section.lines.is_empty())
}

fn is_exhibition(clip: Clip) -> Bool { clip.is_temporary and clip.kind == :loan }

fn is_other_custody(clip: Clip) -> Bool {
  clip.track() == :custody and clip.kind != :possession and not is_exhibition(clip)
}

fn exhibitions(chronology: Chronology) -> List<Size> {
  spec clips = chronology.clips
  claim every at in result { at < clips.size and is_exhibition(clips[at]) }
  claim every at, clip in clips {
    if is_exhibition(clip) { result.has(at) }
  }

  chain.by_latest_start(chronology, :custody, true)
    .filter(at => is_exhibition(chronology.clips[at]))
}

// The homes come first, and then the trips.
fn other_custody(chronology: Chronology) -> List<Size> {
  spec clips = chronology.clips
  claim every at in result { at < clips.size and is_other_custody(clips[at]) }
  claim every at, clip in clips {
    if is_other_custody(clip) { result.has(at) }
  }

  keepers = chain.by_latest_start(chronology, :custody, false)
    + chain.by_latest_start(chronology, :custody, true)
  keepers.filter(at => is_other_custody(chronology.clips[at]))
}

fn entries(citer: Citer, chronology: Chronology, positions: [Size]) -> List<Line> {
  claim are_entries(result, chronology, positions)
  claim give_due_credit(result, citer.dossier, chronology)
  claim every at in positions { has_entry(result, at) }

  positions.map(at => entry(citer, chronology, at))
}

fn other_owners(citer: Citer, chronology: Chronology, owners: [Size]) -> List<Line> {
  claim are_entries(result, chronology, owners) and state_handovers(result, chronology)
  claim give_due_credit(result, citer.dossier, chronology)
  claim every at in owners { has_entry(result, at) }

  var lines = List<Line>()
  for i, at in owners {
    giver = if owners.get(i - 1) is some(above) and chronology.hands_over(above, at) {
      above
    } else {
      none
    }

    hands_on = owners.get(i + 1) is some(below) and chronology.hands_over(at, below)
    lines.push(entry(citer, chronology, at, giver: giver, has_ending: not hands_on))
  }

  lines
}

fn history(citer: Citer, chronology: Chronology, owners: Chain) -> List<Line> {
  proved require owners.lists(chronology.clips, :ownership, false)
  claim not result.is_empty() and give_due_credit(result, citer.dossier, chronology)
  claim result.filter_map(line => line.clip) == owners.placed
  claim every i in 0..result.size { belongs_in_history(result, i, chronology) }
  claim every times: List<Minute> {
    every day: Day {
      if chronology.network.allows(times) and owners.misses(times, day) { has_gap_on(result, day) }
    }
  }

  var lines = List<Line>()
  for slot in 0..owners.placed.size + 1 {
    invariant (slot == 0) == lines.is_empty() and give_due_credit(lines, citer.dossier, chronology)
    invariant lines.filter_map(line => line.clip) == owners.placed[..min(slot, owners.placed.size)]
    invariant if 0 < slot <= owners.placed.size {
      lines[lines.size - 1].clip == owners.placed[slot - 1]
    }

    invariant every i in 0..lines.size { belongs_in_history(lines, i, chronology) }
    invariant every times: List<Minute> {
      every day: Day {
        if chronology.network.allows(times) and owners.misses(times, day) {
          has_gap_on(lines, day)
            or (slot <= owners.placed.size and day_at(owners.opens(times, slot)) <= day)
        }
      }
    }

    gap = owners.gap_at(chronology, slot)
    if gap is some(found) { lines.push(gap_line(citer, chronology, found)) }
    at = owners.placed.get(slot) else continue
    giver = if gap is none { owners.placed.get(slot - 1) } else { none }
    has_ending = owners.gap_at(chronology, slot + 1) is not none
    lines.push(entry(citer, chronology, at, giver: giver, has_ending: has_ending))
  }

  lines
}

table arrival(kind: Kind, follows_another: Bool) -> Str {
  :acquisition             | _     => "acquired"
  :purchase                | _     => "purchased"
  :inheritance             | _     => "inherited"
  :gift                    | _     => "received as a gift"
  :restitution             | _     => "restituted"
  :artist                  | false => "the artist, first owned"
  :artist                  | true  => "the artist, acquired"
  :loan                    | _     => "borrowed"
  :consignment             | _     => "taken on consignment"
  :storage                 | _     => "taken into storage"
  :seizure                 | _     => "seized"
  :possession or :location | _     => "received"
}

// `giver` is the owner above, if there was a direct handover. An owner who hands over directly
// needs no ending, since the next line has its date.
fn entry(
  citer: Citer,
  chronology: Chronology,
  at: Size,
  giver: Size? = none,
  has_ending: Bool = true,
) -> Line {
  require at < chronology.clips.size
  proved require if giver is some(above) { chronology.hands_over(above, at) }
  claim result.clip == at and result.names(chronology, at)
  claim result.says_from_above(chronology, at) == (giver is not none)
  claim result.credits(citer.dossier, chronology, at)

  // The sources that it cites give its dates and its handover, with no help from any other.
  claim every times: List<Minute> {
    if follows_from(chronology, citer.dossier) and fits_notes(times, citer.dossier, result.notes) {
      chronology.span(at).start.has(day_at(meaning.start(times, at)))
        and (if has_ending { chronology.span(at).end.has(day_at(meaning.end(times, at))) })
        and if giver is some(above) { meaning.are_linked(times, above, :passed_to, at) }
    }
  }

  clip = chronology.clips[at]
  span = chronology.span(at)
  means = arrival(clip.kind, chronology.follows_another(at))
  origin = if giver is not none { " from the above" } else { "" }
  until = if has_ending { ending(span) } else { "" }
  var stated = limits_of(start(at), span.start)
  if has_ending { stated += limits_of(end(at), span.end) }
  if giver is some(above) {
    stated += [in_order(end(above), start(at)), in_order(start(at), end(above))]
  }

  town = if clip.kind == :loan { loans.town(chronology, at) } else { none }
  lender = if clip.kind == :loan { loans.lender(chronology, at) } else { none }
  venue = town.map(place => "{chronology.clips[place].name}, ") else ""
  close = lender.map(owner => lent_by(chronology.clips[owner].name)) else "."
  within = [town, lender].filter_map(named => named.map(outer => (at, outer)))
  Line {
    text: "{clip.name}, {venue}{means}{origin} {span.start.phrase()}{until}{close}",
    notes: citer.notes(chronology, clip.id, Stated { limits: stated, within }),
    clip: at,
    town,
    lender,
  }
}

// A name such as "Agnew & Co." brings its own full stop.
fn lent_by(name: Str) -> Text {
  if name.ends_with(".") { "; lent by {name}" } else { "; lent by {name}." }
}

fn limits_of(point: Size, dates: Period) -> List<Limit> {
  [on_or_after(point, dates.first), on_or_before(point, dates.last)]
}

fn ending(span: chronology.Span) -> Text {
  end = span.end
  if not end.has_end() {
    return if end.first > span.start.first { "; until at least {end.first_text()}" } else { "" }
  }

  if end.name() is some(name) { "; until {name}" } else { "; until sometime {end.phrase()}" }
}

fn gap_line(citer: Citer, chronology: Chronology, gap: Gap) -> Line {
  proved require every times: List<Minute> {
    if chronology.network.allows(times) { gap.covers(times) }
  }

  proved require if gap.before is none { not gap.dates.has_end() }
  claim result.clip is none and result.states_gap(gap.dates)

  // The sources that it cites keep the gap within its dates, with no help from any other.
  claim every times: List<Minute> {
    if follows_from(chronology, citer.dossier) and fits_notes(times, citer.dossier, result.notes) {
      gap.covers(times)
    }
  }

  after = gap.after.map(at => "{chronology.clips[at].name}")
  before = gap.before.map(at => "{chronology.clips[at].name}")
  finding = match (after, before) {
    (some(from), some(to)) => "Gap: no direct transfer from {from} to {to} is documented."
    (none, some(_)) => "Gap: no earlier owner is established."
    (some(_), none) => "No later owner is established."
    (none, none) => "Gap: no owner is recorded."
  }

  text = "{finding} Others may have owned it {stretch(gap.dates)}."
  var stated: List<Limit> = [on_or_after(gap.after.map(at => end(at)) else making, gap.dates.first)]
  if gap.before is some(at) { stated.push(on_or_before(start(at), gap.dates.last)) }
  notes = citer.notes(chronology, none, Stated { limits: stated })
  if gap.touches_nazi_era() {
    Line { text: "[{text} This overlaps 1933–1945.]", notes, tone: :nazi_era_gap }
  } else {
    Line { text: "[{text}]", notes, tone: :gap }
  }
}

pub fn stretch(dates: Period) -> Text {
  match (dates.has_start(), dates.has_end()) {
    (true, true) => dates.phrase()
    (true, false) => "from {dates.first_text()} on"
    (false, true) => "up to {dates.last_text()}"
    (false, false) => "at any time"
  }
}

fn bibliography(dossier: Dossier) -> List<Line> {
  claim every line in result { line.clip is none }

  dossier.sources
    .filter(source => not source.is_set_aside and not source.facts.is_empty())
    .map(source => Line { text: "[{dossier.number_of(source.id)}] {source.title}" })
}

pub fn Line.marks(self) -> Text {
  if @notes.is_empty() { "" } else { " [{@notes.map(number => "{number}").join(", ")}]" }
}

pub fn as_text(dossier: Dossier, sections: [Section]) -> Text {
  // What's copied has every line of the draft, in order and under its heading.
  claim result.bytes.ends_with(sections.flat_map(section => section.printed()))

  painting = dossier.painting
  caption: List<Text> = [painting.artist, painting.title, painting.details]
  var body = ""
  for section in sections { body.add(section.text()) }
  caption.filter(line => not line.is_empty()).join("\n") + "\n" + body
}

pub spec fn Section.printed(self) -> [u8] {
  "\n{@heading}\n".bytes + @lines.flat_map(line => "{line.text}{line.marks()}\n".bytes)
}

fn Section.text(self) -> Text {
  claim result.bytes == @printed()

  var text = ""
  for line in @lines { text.add("{line.text}{line.marks()}\n") }
  "\n{@heading}\n{text}"
}
