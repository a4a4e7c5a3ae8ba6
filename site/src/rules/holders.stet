// Says who certainly or possibly had the painting on a day.
import ./absences
import ./chronology { Chronology, work_out }
import ./clip { Clip, Track }
import ./evidence { Statement }
import ./limits
import ./meaning { has_painting, holds_on, is_allowed, is_away, is_orderly }
import ./network { Minute }
import ./period { Day, Period, any_has, day_at, distant_past }

pub type Standing = certain | possible | ruled_out

spec fn is_beyond_doubt(chronology: Chronology, at: Size, day: Day) -> Bool {
  require at < chronology.clips.size

  (clip, span) = (chronology.clips[at], chronology.span(at))
  span.start.last <= day <= span.end.first
    and (clip.is_temporary or not absences.may_be_away(chronology, clip.track(), day))
}

pub fn standing(chronology: Chronology, at: Size, day: Day) -> Standing {
  require at < chronology.clips.size
  claim every times: List<Minute> {
    if chronology.network.allows(times) and is_orderly(times, chronology.clips) {
      (if has_painting(times, chronology.clips, at, day) { result != :ruled_out })
        and if result == :certain { holds_on(times, at, day) }
    }
  }

  claim every times: List<Minute> {
    if result == :certain and chronology.allows(times) {
      has_painting(times, chronology.clips, at, day)
    }
  }

  // Unless it's ruled out, a clip is certain just if nothing leaves room for doubt.
  claim result == :ruled_out or (result == :certain) == is_beyond_doubt(chronology, at, day)

  (clip, span) = (chronology.clips[at], chronology.span(at))
  if not span.possible().has(day) { return :ruled_out }
  is_home = not clip.is_temporary
  if is_home and any_has(absences.certain(chronology, clip.track()), day) { return :ruled_out }
  if span.start.last <= day <= span.end.first {
    may_be_away = is_home and any_has(absences.possible(chronology, clip.track()), day)
    return if may_be_away { :possible } else { :certain }
  }

  // The day is within the clip's outer limits, but others may leave no room for it. So try it
  // there.
  supposed = limits.date_rules(at, :seen, Period { first: day, last: day })
  outcome = chronology.network.settled(supposed + limits.track_rules(chronology.clips))
  if outcome is none { :ruled_out } else { :possible }
}

// The lists hold positions of clips. In a gap, the holder may be someone who has no clip at all.
pub data Holders {
  certain: List<Size> = [],
  possible: List<Size> = [],
  away_from: List<Size> = [],
  is_in_gap: Bool,
}

pub spec fn is_held(times: [Minute], clips: [Clip], track: Track, day: Day) -> Bool {
  any at in 0..clips.size {
    clips[at].track() == track and has_painting(times, clips, at, day)
  }
}

// The painting is yet to be made on this day of a dating, and a recorded clip will begin with it.
pub spec fn is_awaited(times: [Minute], clips: [Clip], track: Track, day: Day) -> Bool {
  day < day_at(meaning.made(times)) and any at in 0..clips.size {
    clips[at].track() == track and meaning.start(times, at) == meaning.made(times)
  }
}

pub spec fn is_accounted_for(times: [Minute], clips: [Clip], track: Track, day: Day) -> Bool {
  is_held(times, clips, track, day) or is_awaited(times, clips, track, day)
}

pub fn on_day(chronology: Chronology, track: Track, day: Day) -> Holders {
  spec clips = chronology.clips
  claim every at in result.certain + result.possible {
    at < clips.size and clips[at].track() == track
  }

  claim every at in result.certain {
    every times: List<Minute> {
      (if chronology.network.allows(times) and is_orderly(times, clips) {
        holds_on(times, at, day)
      }) and if chronology.allows(times) { has_painting(times, clips, at, day) }
    }
  }

  // "Away from" names only homes whose spells include the day, and only if the painting is away, in
  // every dating.
  claim every at in result.away_from {
    at < clips.size
      and clips[at].track() == track
      and not clips[at].is_temporary
      and every times: List<Minute> {
        if chronology.network.allows(times) {
          holds_on(times, at, day) and is_away(times, clips, track, day)
        }
      }
  }

  claim every at in 0..clips.size {
    every times: List<Minute> {
      if chronology.network.allows(times)
          and is_orderly(times, clips)
          and clips[at].track() == track
          and has_painting(times, clips, at, day) {
        result.certain.has(at) or result.possible.has(at)
      }
    }
  }

  // "Or one that isn't recorded" is left off only if no dating has room for one.
  claim every times: List<Minute> {
    if chronology.network.allows(times) and not result.is_in_gap {
      is_accounted_for(times, clips, track, day)
    }
  }

  var certain = List<Size>(), possible = List<Size>()
  for at, clip in chronology.clips {
    if clip.track() != track { continue }
    match standing(chronology, at, day) {
      :certain => certain.push(at)
      :possible => possible.push(at)
      :ruled_out => {}
    }
  }

  is_covered = chronology.on_track(track).any(at => leads_past(chronology, at, day))
  Holders {
    certain,
    possible,
    away_from: away_from(chronology, track, day),
    is_in_gap: not is_covered,
  }
}

fn away_from(chronology: Chronology, track: Track, day: Day) -> List<Size> {
  if not any_has(absences.certain(chronology, track), day) { return [] }
  chronology.of_sort(track, :home).filter(at => chronology.span(at).certain()?.has(day) == true)
}

// Whether this clip had surely begun by the day, or began with the making, and others carry on from
// it until then.
fn leads_past(chronology: Chronology, first: Size, day: Day) -> Bool {
  require first < chronology.clips.size
  spec track = chronology.clips[first].track()
  claim every times: List<Minute> {
    if result and chronology.network.allows(times) {
      is_accounted_for(times, chronology.clips, track, day)
    }
  }

  day >= covered_since(chronology, first)
    and relay_from(chronology, first).any(at => day <= chronology.span(at).end.first)
}

pub fn covered_since(chronology: Chronology, first: Size) -> Day {
  if chronology.begins_with_making(first) {
    distant_past
  } else {
    chronology.span(first).start.last
  }
}

// A relay is a clip, and each that's reached from it with no room for anyone else on the way. Its
// clips may overlap, unlike those of a run in chain.stet.
pub fn relay_from(chronology: Chronology, first: Size) -> List<Size> {
  require first < chronology.clips.size
  claim every at in result { is_reached(chronology, first, at) }

  clips = chronology.on_track(chronology.clips[first].track())
  var relay: List<Size> = [first], done = 0
  while done < relay.size {
    invariant every at in relay { is_reached(chronology, first, at) }

    for next in clips {
      if carries_on(chronology, relay[done], next) and not relay.has(next) {
        proof is_reached_in_turn(chronology, first, relay[done], next)
        relay.push(next)
      }
    }

    done += 1
  }

  relay
}

// Every day is accounted for, from when `first` had surely begun until `at` begins.
spec fn is_reached(chronology: Chronology, first: Size, at: Size) -> Bool {
  require first < chronology.clips.size

  track = chronology.clips[first].track()
  at < chronology.clips.size
    and chronology.clips[at].track() == track
    and every times: List<Minute> {
      every day: Day {
        if chronology.network.allows(times) and day >= covered_since(chronology, first) {
          day_at(meaning.start(times, at)) <= day
            or is_accounted_for(times, chronology.clips, track, day)
        }
      }
    }
}

// On a day after `a` began and before `b` did, the spell of `a` is still going on. Then either
// it has the painting, or a temporary clip does.
proof fn is_reached_in_turn(chronology: Chronology, first: Size, a: Size, b: Size) {
  require first < chronology.clips.size and is_reached(chronology, first, a)
  require b < chronology.clips.size
    and chronology.clips[b].track() == chronology.clips[first].track()
  require carries_on(chronology, a, b)
  claim is_reached(chronology, first, b)
}

// A home and a temporary clip may overlap, so they need no handover.
fn carries_on(chronology: Chronology, a: Size, b: Size) -> Bool {
  chronology.network.implies(limits.in_order(limits.start(b), limits.end(a)))
    and (chronology.comes_before(a, b) or not chronology.clips[a].excludes(chronology.clips[b]))
}

// A holder is certain only when every dating that the evidence allows agrees, and nobody who holds
// the painting in such a dating is left out.
pub proof fn every_dating_agrees(
  clips: [Clip],
  statements: [Statement],
  times: List<Minute>,
  at: Size,
  day: Day,
) {
  require at < clips.size and is_allowed(times, clips, statements)
  claim if work_out(clips, statements) returns outcome { outcome is not none }
  claim if work_out(clips, statements) returns some(found) {
    if on_day(found, clips[at].track(), day) returns shown {
      if has_painting(times, clips, at, day) {
        shown.certain.has(at) or shown.possible.has(at)
      } else {
        not shown.certain.has(at)
      }
    }
  }
}

pub proof fn a_borrower_is_never_an_owner(chronology: Chronology, at: Size, day: Day) {
  require at < chronology.clips.size and chronology.clips[at].kind == :loan
  claim if on_day(chronology, :ownership, day) returns owners {
    not owners.certain.has(at) and not owners.possible.has(at)
  }
}

// More evidence, about a loan or anything else, leaves a certain owner certain, or else is reported
// as a contradiction.
pub proof fn certainty_is_kept(
  clips: [Clip],
  more: [Statement],
  less: [Statement],
  at: Size,
  day: Day,
) {
  require at < clips.size and every statement in less { more.has(statement) }
  claim if work_out(clips, less) returns some(before)
      and work_out(clips, more) returns some(after) {
    if standing(before, at, day) returns was and standing(after, at, day) returns now {
      if was == :certain { now == :certain }
    }
  }

  chronology.less_evidence_never_narrows(clips, more, less, at)
  if work_out(clips, less) returns some(before) and work_out(clips, more) returns some(after) {
    absences.absences_only_shrink(before, after, clips[at].track(), day)
    prove if is_beyond_doubt(before, at, day) { is_beyond_doubt(after, at, day) }

    // Some dating fits all the evidence, and a holder who was certain isn't ruled out of it.
    prove every times: List<Minute> {
      if is_allowed(times, clips, more) { before.allows(times) and after.allows(times) }
    }
  }
}
