// Writes one line of the draft, for a clip or for a gap, with the sources that it cites.
import ./chain { Gap }
import ./chronology { Chronology, Span }
import ./citations { Citer, Stated, fits_notes, follows_from }
import ./limits { end, in_order, making, on_or_after, on_or_before, start }
import ./line { Line }
import ./loans
import ./meaning
import ./network { Limit, Minute }
import ./period { Period, day_at }
import ./wording { arrival, stretch }

// This is what a clip's line says. Clips are named by their positions. `giver` is the owner above,
// if there was a direct handover, and only a loan has a `town` or a `lender`.
data Entry {
  at: Size,
  giver: Size? = none,
  has_ending: Bool = true,
  town: Size? = none,
  lender: Size? = none,
}

// Writes the line of one of the `owners`, who are listed in this order. It says "from the above"
// after a direct handover. One who hands over needs no "until", since the next line has that date.
pub fn owner_line(citer: Citer, chronology: Chronology, owners: [Size], i: Size) -> Line {
  require i < owners.size and owners[i] < chronology.clips.size
  claim result.is_entry_for(citer.dossier, chronology, owners[i])
  claim result.says_from_above(chronology, owners[i])
    == (i > 0 and chronology.hands_over(owners[i - 1], owners[i]))

  at = owners[i]
  takes_over = i > 0 and chronology.hands_over(owners[i - 1], at)
  hands_over = owners.get(i + 1) is some(below) and chronology.hands_over(at, below)
  giver = if takes_over { owners[i - 1] } else { none }
  Entry { at, giver, has_ending: not hands_over }.line(citer, chronology)
}

pub fn keeper_line(citer: Citer, chronology: Chronology, at: Size) -> Line {
  require at < chronology.clips.size
  claim result.is_entry_for(citer.dossier, chronology, at)
  claim not result.says_from_above(chronology, at)

  var entry = Entry { at }
  if chronology.clips[at].kind == :loan {
    entry.town = loans.town(chronology, at)
    entry.lender = loans.lender(chronology, at)
  }

  entry.line(citer, chronology)
}

fn Entry.line(self, citer: Citer, chronology: Chronology) -> Line {
  require @at < chronology.clips.size
  proved require if @giver is some(above) { chronology.hands_over(above, @at) }
  proved require chronology.clips[@at].kind == :loan or (@town is none and @lender is none)
  proved require if @town is some(place) { loans.fits(chronology, @at, place, :place) }
  proved require if @lender is some(owner) {
    loans.fits(chronology, @at, owner, :ownership)
      and loans.was_free_to_lend(chronology, @at, owner)
  }

  claim result.is_entry_for(citer.dossier, chronology, @at)
  claim result.says_from_above(chronology, @at) == (@giver is not none)

  // The sources that it cites give its dates and its handover, with no help from any other.
  claim every times: List<Minute> {
    if follows_from(chronology, citer.dossier) and fits_notes(times, citer.dossier, result.notes) {
      chronology.span(@at).start.has(day_at(meaning.start(times, @at)))
        and (if @has_ending {
          chronology.span(@at).end.has(day_at(meaning.end(times, @at)))
        })
        and if @giver is some(above) { meaning.are_linked(times, above, :passed_to, @at) }
    }
  }

  notes = citer.notes(chronology, chronology.clips[@at].id, @stated(chronology.span(@at)))
  Line { text: @sentence(chronology), notes, clip: @at, town: @town, lender: @lender }
}

fn Entry.sentence(self, chronology: Chronology) -> Text {
  (clip, span) = (chronology.clips[@at], chronology.span(@at))
  venue = @town.map(place => "{chronology.clips[place].name}, ") else ""
  means = arrival(clip.kind, chronology.follows_another(@at))
  origin = if @giver is not none { " from the above" } else { "" }
  until = if @has_ending { ending(span) } else { "" }
  close = @lender.map(owner => lent_by(chronology.clips[owner].name)) else "."
  "{clip.name}, {venue}{means}{origin} {span.start.phrase()}{until}{close}"
}

// Lists what the line's sources have to show.
fn Entry.stated(self, span: Span) -> Stated {
  at = @at
  var edges = limits_of(start(at), span.start)
  if @has_ending { edges += limits_of(end(at), span.end) }
  if @giver is some(above) {
    edges += [in_order(end(above), start(at)), in_order(start(at), end(above))]
  }

  Stated {
    limits: edges,
    within: [@town, @lender].filter_map(named => named.map(outer => (at, outer))),
  }
}

// A name such as "Agnew & Co." brings its own full stop.
fn lent_by(name: Str) -> Text {
  if name.ends_with(".") { "; lent by {name}" } else { "; lent by {name}." }
}

fn limits_of(point: Size, dates: Period) -> List<Limit> {
  [on_or_after(point, dates.first), on_or_before(point, dates.last)]
}

fn ending(span: Span) -> Text {
  end = span.end
  if not end.has_end() {
    return if end.first > span.start.first { "; until at least {end.first_text()}" } else { "" }
  }

  if end.name() is some(name) { "; until {name}" } else { "; until sometime {end.phrase()}" }
}

pub fn gap_line(citer: Citer, chronology: Chronology, gap: Gap) -> Line {
  proved require every times: List<Minute> {
    if chronology.network.allows(times) { gap.covers(times) }
  }

  proved require if gap.before is none { not gap.dates.has_end() }
  claim result.clip is none and result.states_gap(gap.dates)

  // The sources that it cites keep the gap within its dates, with no help from any other.
  claim every times: List<Minute> {
    if follows_from(chronology, citer.dossier) and fits_notes(times, citer.dossier, result.notes) {
      gap.covers(times)
    }
  }

  after = gap.after.map(at => "{chronology.clips[at].name}")
  before = gap.before.map(at => "{chronology.clips[at].name}")
  finding = match (after, before) {
    (some(from), some(to)) => "Gap: no direct transfer from {from} to {to} is documented."
    (none, some(_)) => "Gap: no earlier owner is established."
    (some(_), none) => "No later owner is established."
    (none, none) => "Gap: no owner is recorded."
  }

  text = "{finding} Others may have owned it {stretch(gap.dates)}."
  var stated: List<Limit> = [on_or_after(gap.after.map(at => end(at)) else making, gap.dates.first)]
  if gap.before is some(at) { stated.push(on_or_before(start(at), gap.dates.last)) }
  notes = citer.notes(chronology, none, Stated { limits: stated })
  if gap.touches_nazi_era() {
    Line { text: "[{text} This overlaps 1933–1945.]", notes, tone: :nazi_era_gap }
  } else {
    Line { text: "[{text}]", notes, tone: :gap }
  }
}
