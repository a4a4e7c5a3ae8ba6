// Finds the days on which the painting is surely away from a track's homes, and those on which it
// may be. The periods may overlap.
import ./chronology { Chronology }
import ./clip { Track }
import ./dossier { position }
import ./evidence { Fact }
import ./limits { end, in_order, start }
import ./meaning { is_away, is_out }
import ./network { Minute }
import ./period { Day, Period, any_has, strictly_between, without }

pub fn certain(chronology: Chronology, track: Track) -> List<Period> {
  claim every times: List<Minute> {
    every day: Day {
      if chronology.network.allows(times) and any_has(result, day) {
        is_away(times, chronology.clips, track, day)
      }
    }
  }

  chronology.of_sort(track, true).filter_map(first => tour_from(chronology, first))
}

// These days are surely within this trip, or those that it hands over to.
fn tour_from(chronology: Chronology, first: Size) -> Period? {
  proved require first < chronology.clips.size and chronology.clips[first].is_temporary
  spec track = chronology.clips[first].track()
  claim every times: List<Minute> {
    every day: Day {
      if chronology.network.allows(times) and result is some(dates) and dates.has(day) {
        is_away(times, chronology.clips, track, day)
      }
    }
  }

  var last = first
  while chronology.successor(last) is some(next) {
    invariant last < chronology.clips.size and chronology.clips[last].is_trip_on(track)
    invariant every times: List<Minute> {
      every minute in meaning.start(times, first)..meaning.end(times, last) {
        if chronology.network.allows(times) { is_out(times, chronology.clips, track, minute) }
      }
    }

    last = next
  }

  strictly_between(chronology.span(first).start.last, chronology.span(last).end.first)
}

pub fn possible(chronology: Chronology, track: Track) -> List<Period> {
  claim every times: List<Minute> {
    every day: Day {
      if chronology.allows(times) and is_away(times, chronology.clips, track, day) {
        any_has(result, day)
      }
    }
  }

  trips = chronology.of_sort(track, true)
  if trips.is_empty() { return [] }

  // A record of a day at home keeps any one trip from spanning it, even while it's open which side
  // the trip is on.
  at_home = chronology.statements.filter_map(it => day_at_home(chronology, track, it.fact))
  on_one_trip = without(trips.filter_map(at => outer_days(chronology, at, at)), at_home)
  on_one_trip + trips.flat_map(a => trips.filter_map(b => changeover(chronology, trips, a, b)))
}

fn day_at_home(chronology: Chronology, track: Track, fact: Fact) -> Period? {
  :dated(id, :seen, dates) = fact else return none
  if dates.first != dates.last { return none }
  clip = chronology.clips[try position(chronology.clips, id)]
  if clip.track() == track and not clip.is_temporary { dates } else { none }
}

// These days may be after the first day of `a` and before the last day of `b`.
fn outer_days(chronology: Chronology, a: Size, b: Size) -> Period? {
  strictly_between(chronology.span(a).start.first, chronology.span(b).end.last)
}

// On these days, a tour may have brought the painting in with `a` and taken it on with `b`.
fn changeover(chronology: Chronology, trips: [Size], a: Size, b: Size) -> Period? {
  if not may_precede(chronology, a, b) { return none }
  meeting = try chronology.span(a).end.shared_with(chronology.span(b).start)
  if not trips.any(next => may_lead_to(chronology, a, next, b)) { return none }
  meeting.shared_with(try outer_days(chronology, a, b))
}

// Whether `a` may hand over directly to `next`, on the way to `b`.
fn may_lead_to(chronology: Chronology, a: Size, next: Size, b: Size) -> Bool {
  may_precede(chronology, a, next)
    and not chronology.network.rules_out(in_order(start(next), end(a)))
    and (next == b or may_precede(chronology, next, b))
}

fn may_precede(chronology: Chronology, a: Size, b: Size) -> Bool {
  not chronology.network.rules_out(in_order(end(a), start(b)))
}
