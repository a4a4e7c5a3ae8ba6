// Finds the gaps that the timeline marks. Those before the first clip and after the last are plain
// to see without a mark.
import ./chain { Gap }
import ./chronology { Chronology }
import ./clip { Track }
import ./holders { covered_since, relay_from }
import ./period { Day, Period, strictly_between, without }

// These clips carry on from the `first` with no break, and surely cover the days `from` one `until`
// another.
data Relay { first: Size, clips: List<Size>, from: Day, until: Day }

fn Relay.new(chronology: Chronology, first: Size) -> Relay {
  clips = relay_from(chronology, first)
  until =
    clips.map(at => chronology.span(at).end.first).max() else panic("a relay has its first clip")
  Relay { first, clips, from: covered_since(chronology, first), until }
}

pub fn on_track(chronology: Chronology, track: Track) -> List<Period> {
  homes = chain.of(chronology, track)
  gaps = homes.gaps(chronology)
  temporary = chronology.of_sort(track, :temporary)
  if temporary.is_empty() { return gaps.filter(is_between_homes).map(gap => gap.dates) }

  // A temporary clip may lie beyond the first home or the last.
  amid = days_amid(chronology, homes.placed + temporary)
  relays = chronology.on_track(track).map(first => Relay(chronology, first))
  open = gaps.filter_map(gap => {
    dates = try left_open(gap, relays)
    if is_between_homes(gap) { dates } else { dates.shared_with(try amid) }
  })

  // A gap keeps the days on which it opens and closes, unless a temporary clip surely has them.
  covered = relays.filter_map(relay => strictly_between(relay.from, relay.until))
    + temporary.filter_map(at => chronology.span(at).certain())
  Set.of(without(open, covered)).keys()
}

fn is_between_homes(gap: Gap) -> Bool { gap.after is not none and gap.before is not none }

// Temporary clips may carry on from the home on one side of a gap, lead up to the other, or both.
fn left_open(gap: Gap, relays: [Relay]) -> Period? {
  var first = gap.dates.first, last = gap.dates.last
  for relay in relays {
    (leaves, arrives) = (relay.first == gap.after, relay.clips.any(at => at == gap.before))
    if leaves and arrives { return none }
    if leaves { first = max(first, relay.until) }
    if arrives { last = min(last, relay.from) }
  }

  Period.of(first, last)
}

// On these days, one of the clips had surely begun, and one had surely yet to end.
fn days_amid(chronology: Chronology, clips: [Size]) -> Period? {
  spans = clips.map(at => chronology.span(at))
  strictly_between(
    try spans.map(span => span.start.last).min(),
    try spans.map(span => span.end.first).max(),
  )
}
