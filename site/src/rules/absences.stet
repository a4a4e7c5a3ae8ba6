// Finds the days on which the painting is surely away from a track's homes, and those on which it
// may be. The periods may overlap.
import ./chronology { Chronology }
import ./clip { Clip, Track }
import ./evidence { Fact }
import ./limits { end, in_order, record_at_home, start }
import ./meaning { is_away, is_out }
import ./network { Minute }
import ./period { Day, Period, any_has, first_minute, last_minute, strictly_between, without }

pub fn certain(chronology: Chronology, track: Track) -> List<Period> {
  claim every times: List<Minute> {
    every day: Day {
      if chronology.network.allows(times) and any_has(result, day) {
        is_away(times, chronology.clips, track, day)
      }
    }
  }

  chronology.of_sort(track, :temporary).filter_map(first => tour_from(chronology, first))
}

// These days are surely within this temporary clip, or those that it hands over to.
fn tour_from(chronology: Chronology, first: Size) -> Period? {
  proved require first < chronology.clips.size and chronology.clips[first].is_temporary
  spec track = chronology.clips[first].track()
  claim every times: List<Minute> {
    every day: Day {
      if chronology.network.allows(times) and result is some(dates) and dates.has(day) {
        is_away(times, chronology.clips, track, day)
      }
    }
  }

  var last = first
  while chronology.successor(last) is some(next) {
    invariant last < chronology.clips.size and chronology.clips[last].is_temporary_on(track)
    invariant every times: List<Minute> {
      every minute in meaning.start(times, first)..meaning.end(times, last) {
        if chronology.network.allows(times) { is_out(times, chronology.clips, track, minute) }
      }
    }

    last = next
  }

  strictly_between(chronology.span(first).start.last, chronology.span(last).end.first)
}

pub fn possible(chronology: Chronology, track: Track) -> List<Period> {
  claim every day: Day { any_has(result, day) == may_be_away(chronology, track, day) }

  // No absence in any dating is missed.
  claim every times: List<Minute> {
    every day: Day {
      if chronology.allows(times) and is_away(times, chronology.clips, track, day) {
        any_has(result, day)
      }
    }
  } by {
    absence_is_seen(chronology, track, times, day)
  }

  temporary = chronology.of_sort(track, :temporary)
  if temporary.is_empty() { return [] }
  spanned_days(chronology, track, temporary) + changeovers(chronology, track, temporary)
}

// One temporary clip may span the day, or a tour may change hands on it.
pub spec fn may_be_away(chronology: Chronology, track: Track, day: Day) -> Bool {
  may_be_spanned(chronology, track, day) or may_change_hands(chronology, track, day)
}

spec fn is_temporary(chronology: Chronology, track: Track, at: Int) -> Bool {
  0 <= at < chronology.clips.size and chronology.clips[at].is_temporary_on(track)
}

spec fn are_the_temporary(temporary: [Size], chronology: Chronology, track: Track) -> Bool {
  (every at in temporary { is_temporary(chronology, track, at) })
    and every at in 0..chronology.clips.size {
      if is_temporary(chronology, track, at) { temporary.has(at) }
    }
}

// A record of a day at home keeps any one temporary clip from spanning it, even while it's open
// which side that clip is on.
spec fn may_be_spanned(chronology: Chronology, track: Track, day: Day) -> Bool {
  (any at in 0..chronology.clips.size {
    is_temporary(chronology, track, at) and may_span(chronology, at, at, day)
  })
    and every statement in chronology.statements {
      day_at_home(chronology.clips, track, statement.fact) != day
    }
}

fn spanned_days(chronology: Chronology, track: Track, temporary: [Size]) -> List<Period> {
  proved require are_the_temporary(temporary, chronology, track)
  claim every day: Day {
    any_has(result, day) == may_be_spanned(chronology, track, day)
  }

  at_home = chronology.statements.filter_map(it => day_at_home(chronology.clips, track, it.fact))
  without(
    temporary.filter_map(at => outer_days(chronology, at, at)),
    at_home.map(day => Period { first: day, last: day }),
  )
}

fn day_at_home(clips: [Clip], track: Track, fact: Fact) -> Day? {
  (recorded_on, dates) = try record_at_home(clips, fact)
  if recorded_on == track and dates.first == dates.last { dates.first } else { none }
}

// The day may be after the first day of `a`, and before the last day of `b`.
spec fn may_span(chronology: Chronology, a: Size, b: Size, day: Day) -> Bool {
  require a < chronology.clips.size and b < chronology.clips.size

  chronology.span(a).start.first < day < chronology.span(b).end.last
}

fn outer_days(chronology: Chronology, a: Size, b: Size) -> Period? {
  strictly_between(chronology.span(a).start.first, chronology.span(b).end.last)
}

spec fn may_change_hands(chronology: Chronology, track: Track, day: Day) -> Bool {
  any a in 0..chronology.clips.size {
    any b in 0..chronology.clips.size { may_pass(chronology, track, a, b, day) }
  }
}

// On this day, a tour may have brought the painting in with `a` and taken it on with `b`.
spec fn may_pass(chronology: Chronology, track: Track, a: Size, b: Size, day: Day) -> Bool {
  is_temporary(chronology, track, a)
    and is_temporary(chronology, track, b)
    and may_precede(chronology, a, b)
    and chronology.span(a).end.has(day)
    and chronology.span(b).start.has(day)
    and may_span(chronology, a, b, day)
    and any next in 0..chronology.clips.size {
      is_temporary(chronology, track, next) and may_lead_to(chronology, a, next, b)
    }
}

fn changeovers(chronology: Chronology, track: Track, temporary: [Size]) -> List<Period> {
  proved require are_the_temporary(temporary, chronology, track)
  claim every day: Day {
    any_has(result, day) == may_change_hands(chronology, track, day)
  }

  var found = List<Period>()
  for i, a in temporary {
    invariant every day: Day {
      any_has(found, day) == any first in temporary[..i] {
        any b in temporary { may_pass(chronology, track, first, b, day) }
      }
    }

    found += changeovers_from(chronology, track, temporary, a)
  }

  found
}

fn changeovers_from(
  chronology: Chronology,
  track: Track,
  temporary: [Size],
  a: Size,
) -> List<Period> {
  proved require are_the_temporary(temporary, chronology, track) and temporary.has(a)
  claim every day: Day {
    any_has(result, day) == any b in temporary { may_pass(chronology, track, a, b, day) }
  }

  temporary.filter_map(b => changeover(chronology, track, temporary, a, b))
}

fn changeover(
  chronology: Chronology,
  track: Track,
  temporary: [Size],
  a: Size,
  b: Size,
) -> Period? {
  proved require are_the_temporary(temporary, chronology, track)
    and temporary.has(a)
    and temporary.has(b)
  claim every day: Day {
    (result is some(dates) and dates.has(day)) == may_pass(chronology, track, a, b, day)
  }

  if not may_precede(chronology, a, b) { return none }
  meeting = try chronology.span(a).end.shared_with(chronology.span(b).start)
  if not temporary.any(next => may_lead_to(chronology, a, next, b)) { return none }
  meeting.shared_with(try outer_days(chronology, a, b))
}

// Whether `a` may hand over directly to `next`, on the way to `b`.
fn may_lead_to(chronology: Chronology, a: Size, next: Size, b: Size) -> Bool {
  may_precede(chronology, a, next)
    and not chronology.network.rules_out(in_order(start(next), end(a)))
    and (next == b or may_precede(chronology, next, b))
}

fn may_precede(chronology: Chronology, a: Size, b: Size) -> Bool {
  require a < chronology.clips.size and b < chronology.clips.size

  not chronology.network.rules_out(in_order(end(a), start(b)))
}

// Take the temporary clips that include the midnights before and after the day. Either one of them
// spans it, or the first ends within it, and the one that includes that moment begins then.
proof fn absence_is_seen(chronology: Chronology, track: Track, times: List<Minute>, day: Day) {
  require chronology.allows(times) and is_away(times, chronology.clips, track, day)
  claim may_be_away(chronology, track, day)

  clips = chronology.clips
  prove is_out(times, clips, track, first_minute(day) - 1)
    and is_out(times, clips, track, last_minute(day))
  prove every a in 0..clips.size {
    every b in 0..clips.size {
      if is_out_on(times, chronology, track, a, first_minute(day) - 1)
          and is_out_on(times, chronology, track, b, last_minute(day)) {
        may_be_away(chronology, track, day)
      }
    }
  } by {
    if a != b { tour_is_seen(chronology, track, times, day, a, b) }
  }
}

// The painting is on this temporary clip of the track, from this minute to the next.
spec fn is_out_on(
  times: [Minute],
  chronology: Chronology,
  track: Track,
  at: Int,
  minute: Int,
) -> Bool {
  is_temporary(chronology, track, at) and meaning.holds_at(times, at, minute)
}

proof fn tour_is_seen(
  chronology: Chronology,
  track: Track,
  times: List<Minute>,
  day: Day,
  a: Size,
  b: Size,
) {
  require chronology.allows(times) and is_away(times, chronology.clips, track, day) and a != b
  require is_out_on(times, chronology, track, a, first_minute(day) - 1)
  require is_out_on(times, chronology, track, b, last_minute(day))
  claim may_pass(chronology, track, a, b, day)

  // The painting is still out when `a` ends, and only a temporary clip that begins just then can
  // have it.
  prove is_out(times, chronology.clips, track, meaning.end(times, a))
}

// More evidence leaves no more room for an absence.
pub proof fn absences_only_shrink(less: Chronology, more: Chronology, track: Track, day: Day) {
  require less.clips == more.clips and more.network.is_as_tight_as(less.network)
  require every statement in less.statements { more.statements.has(statement) }
  claim if may_be_away(more, track, day) { may_be_away(less, track, day) }

  prove every a in 0..more.clips.size {
    every b in 0..more.clips.size {
      if may_pass(more, track, a, b, day) { may_pass(less, track, a, b, day) }
    }
  }
}
