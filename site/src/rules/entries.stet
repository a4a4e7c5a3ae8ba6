// Writes one line of the draft, for a clip or for a gap, with the sources that it cites.
import ./chain { Gap }
import ./chronology { Chronology, Span }
import ./citations { Citer, Stated, fits_notes, follows_from }
import ./limits { end, in_order, making, on_or_after, on_or_before, start }
import ./line { Line }
import ./loans
import ./meaning
import ./network { Limit, Minute }
import ./period { Period, day_at }
import ./wording { arrival, stretch }

// `giver` is the owner above, if there was a direct handover. An owner who hands over directly
// needs no ending, since the next line has its date.
pub fn clip_line(
  citer: Citer,
  chronology: Chronology,
  at: Size,
  giver: Size? = none,
  has_ending: Bool = true,
) -> Line {
  require at < chronology.clips.size
  proved require if giver is some(above) { chronology.hands_over(above, at) }
  claim result.clip == at and result.names(chronology, at)
  claim result.says_from_above(chronology, at) == (giver is not none)
  claim result.credits(citer.dossier, chronology, at)

  // The sources that it cites give its dates and its handover, with no help from any other.
  claim every times: List<Minute> {
    if follows_from(chronology, citer.dossier) and fits_notes(times, citer.dossier, result.notes) {
      chronology.span(at).start.has(day_at(meaning.start(times, at)))
        and (if has_ending { chronology.span(at).end.has(day_at(meaning.end(times, at))) })
        and if giver is some(above) { meaning.are_linked(times, above, :passed_to, at) }
    }
  }

  clip = chronology.clips[at]
  span = chronology.span(at)
  means = arrival(clip.kind, chronology.follows_another(at))
  origin = if giver is not none { " from the above" } else { "" }
  until = if has_ending { ending(span) } else { "" }
  var stated = limits_of(start(at), span.start)
  if has_ending { stated += limits_of(end(at), span.end) }
  if giver is some(above) {
    stated += [in_order(end(above), start(at)), in_order(start(at), end(above))]
  }

  town = if clip.kind == :loan { loans.town(chronology, at) } else { none }
  lender = if clip.kind == :loan { loans.lender(chronology, at) } else { none }
  venue = town.map(place => "{chronology.clips[place].name}, ") else ""
  close = lender.map(owner => lent_by(chronology.clips[owner].name)) else "."
  within = [town, lender].filter_map(named => named.map(outer => (at, outer)))
  Line {
    text: "{clip.name}, {venue}{means}{origin} {span.start.phrase()}{until}{close}",
    notes: citer.notes(chronology, clip.id, Stated { limits: stated, within }),
    clip: at,
    town,
    lender,
  }
}

// A name such as "Agnew & Co." brings its own full stop.
fn lent_by(name: Str) -> Text {
  if name.ends_with(".") { "; lent by {name}" } else { "; lent by {name}." }
}

fn limits_of(point: Size, dates: Period) -> List<Limit> {
  [on_or_after(point, dates.first), on_or_before(point, dates.last)]
}

fn ending(span: Span) -> Text {
  end = span.end
  if not end.has_end() {
    return if end.first > span.start.first { "; until at least {end.first_text()}" } else { "" }
  }

  if end.name() is some(name) { "; until {name}" } else { "; until sometime {end.phrase()}" }
}

pub fn gap_line(citer: Citer, chronology: Chronology, gap: Gap) -> Line {
  proved require every times: List<Minute> {
    if chronology.network.allows(times) { gap.covers(times) }
  }

  proved require if gap.before is none { not gap.dates.has_end() }
  claim result.clip is none and result.states_gap(gap.dates)

  // The sources that it cites keep the gap within its dates, with no help from any other.
  claim every times: List<Minute> {
    if follows_from(chronology, citer.dossier) and fits_notes(times, citer.dossier, result.notes) {
      gap.covers(times)
    }
  }

  after = gap.after.map(at => "{chronology.clips[at].name}")
  before = gap.before.map(at => "{chronology.clips[at].name}")
  finding = match (after, before) {
    (some(from), some(to)) => "Gap: no direct transfer from {from} to {to} is documented."
    (none, some(_)) => "Gap: no earlier owner is established."
    (some(_), none) => "No later owner is established."
    (none, none) => "Gap: no owner is recorded."
  }

  text = "{finding} Others may have owned it {stretch(gap.dates)}."
  var stated: List<Limit> = [on_or_after(gap.after.map(at => end(at)) else making, gap.dates.first)]
  if gap.before is some(at) { stated.push(on_or_before(start(at), gap.dates.last)) }
  notes = citer.notes(chronology, none, Stated { limits: stated })
  if gap.touches_nazi_era() {
    Line { text: "[{text} This overlaps 1933–1945.]", notes, tone: :nazi_era_gap }
  } else {
    Line { text: "[{text}]", notes, tone: :gap }
  }
}
