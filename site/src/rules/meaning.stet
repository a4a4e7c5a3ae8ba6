// Says what "a dating allowed by the evidence" means. Nothing here runs in the page. It's the
// standard that the code is proved against, so it's written to be read.
import ./clip { Clip, Track }
import ./dossier { position }
import ./evidence { DateVerb, Fact, LinkVerb, Statement }
import ./network { Minute, is_dating }
import ./period { Day, Period, day_at, first_minute, last_minute }

// A dating lists a zero, the moment when the painting was made, and each clip's start and end.
//
// Claims number the points by these three, and code by their twins in limits.stet. A slip in one is
// then caught against the other. These also take any Int, where the code's could overflow a Size.
pub spec fn dating_size(clips: [Clip]) -> Int { 2 * clips.size + 2 }
pub spec fn start_point(at: Int) -> Int { 2 * at + 2 }
pub spec fn end_point(at: Int) -> Int { 2 * at + 3 }

pub spec fn made(times: [Minute]) -> Minute { times.get(1) else 0 }
pub spec fn start(times: [Minute], at: Int) -> Minute { times.get(start_point(at)) else 0 }
pub spec fn end(times: [Minute], at: Int) -> Minute { times.get(end_point(at)) else 0 }

pub spec fn is_allowed(times: [Minute], clips: [Clip], statements: [Statement]) -> Bool {
  is_orderly(times, clips)
    and every statement in statements { is_true(times, clips, statement.fact) }
}

// These are the only things taken for granted: each clip takes some time, none begins before the
// painting was made, and a track has at most one home and one temporary clip at a time.
pub spec fn is_orderly(times: [Minute], clips: [Clip]) -> Bool {
  is_dating(times, dating_size(clips))
    and every a in 0..clips.size { is_apart(times, clips, a, clips.size) }
}

// Says that of clip `a`, comparing it with only the first `count` clips.
pub spec fn is_apart(times: [Minute], clips: [Clip], a: Int, count: Int) -> Bool {
  require 0 <= a < clips.size and count <= clips.size

  made(times) <= start(times, a) < end(times, a) and every b in 0..count {
    if a != b
        and clips[a].track() == clips[b].track()
        and clips[a].is_temporary == clips[b].is_temporary {
      end(times, a) <= start(times, b) or end(times, b) <= start(times, a)
    }
  }
}

// A clip's spell includes any day that it has part of, so both the seller and the buyer hold a
// painting on the day of a sale.
pub spec fn holds_on(times: [Minute], at: Int, day: Day) -> Bool {
  day_at(start(times, at)) <= day <= day_at(end(times, at))
}

// The clip's spell goes on from this minute to the next.
pub spec fn holds_at(times: [Minute], at: Int, minute: Int) -> Bool {
  start(times, at) <= minute < end(times, at)
}

// Every day of one clip's spell is a day of the other's. That's looser than "fell within", since on
// a day that they share, either may begin or end first.
pub spec fn has_days_within(times: [Minute], inner: Int, outer: Int) -> Bool {
  day_at(start(times, outer)) <= day_at(start(times, inner))
    and day_at(end(times, inner)) <= day_at(end(times, outer))
}

// Temporary clips cover the whole of this day, and the midnight at either end. So the painting
// isn't away on a temporary clip's first day or its last, but it is when one hands over
// to the next.
pub spec fn is_away(times: [Minute], clips: [Clip], track: Track, day: Day) -> Bool {
  every minute in first_minute(day) - 1..=last_minute(day) { is_out(times, clips, track, minute) }
}

// The painting is on a temporary clip from this minute to the next.
pub spec fn is_out(times: [Minute], clips: [Clip], track: Track, minute: Int) -> Bool {
  any at in 0..clips.size {
    clips[at].is_temporary and clips[at].track() == track and holds_at(times, at, minute)
  }
}

// A home has the painting on the days of its spell when it isn't away.
pub spec fn has_painting(times: [Minute], clips: [Clip], at: Int, day: Day) -> Bool {
  require 0 <= at < clips.size

  holds_on(times, at, day)
    and (clips[at].is_temporary or not is_away(times, clips, clips[at].track(), day))
}

// This is what a loan's line says of its town and of its lender.
pub spec fn has_it_throughout(times: [Minute], clips: [Clip], at: Int, loan: Int) -> Bool {
  require 0 <= at < clips.size and 0 <= loan < clips.size

  has_days_within(times, loan, at) and every day: Day {
    if has_painting(times, clips, loan, day) { has_painting(times, clips, at, day) }
  }
}

// The painting was under seizure during the loan, or had been seized from this owner before it.
pub spec fn is_out_of_hand(times: [Minute], clips: [Clip], owner: Int, loan: Int) -> Bool {
  any at in 0..clips.size {
    clips[at].kind == :seizure
      and start(times, at) < end(times, loan)
      and (start(times, loan) < end(times, at) or start(times, owner) < start(times, at))
  }
}

pub spec fn is_true(times: [Minute], clips: [Clip], fact: Fact) -> Bool {
  match fact {
    :made(dates) => dates.first <= day_at(made(times)) <= dates.last
    :dated(clip, verb, dates) => {
      at = position(clips, clip) else return true
      has_dates(times, at, verb, dates)
        and if verb == :seen and not clips[at].is_temporary {
          no_temporary_spans(times, clips, clips[at].track(), dates)
        }
    }
    :linked(clip, verb, other) => {
      a = position(clips, clip) else return true
      b = position(clips, other) else return true
      are_linked(times, a, verb, b)
    }
    :began_with_making(clip) => {
      at = position(clips, clip) else return true
      start(times, at) == made(times)
    }
  }
}

pub spec fn has_dates(times: [Minute], at: Int, verb: DateVerb, dates: Period) -> Bool {
  (began, ended) = (day_at(start(times, at)), day_at(end(times, at)))
  match verb {
    :seen => began <= dates.last and ended >= dates.first
    :throughout => began <= dates.first and ended >= dates.last
    :began => dates.first <= began <= dates.last
    :ended => dates.first <= ended <= dates.last
  }
}

// A home that's recorded really had the painting, so no one temporary clip began before the
// record's first day and ended after its last.
pub spec fn no_temporary_spans(
  times: [Minute],
  clips: [Clip],
  track: Track,
  dates: Period,
) -> Bool {
  every at in 0..clips.size {
    if clips[at].is_temporary and clips[at].track() == track {
      not (day_at(start(times, at)) < dates.first and day_at(end(times, at)) > dates.last)
    }
  }
}

pub spec fn are_linked(times: [Minute], a: Int, verb: LinkVerb, b: Int) -> Bool {
  match verb {
    :passed_to => end(times, a) == start(times, b)
    :before => end(times, a) <= start(times, b)
    :within => start(times, b) <= start(times, a) and end(times, a) <= end(times, b)
    :began_with => start(times, a) == start(times, b)
    :ended_with => end(times, a) == end(times, b)
    :began_during => start(times, b) <= start(times, a) < end(times, b)
    :ended_during => start(times, b) < end(times, a) <= end(times, b)
  }
}
