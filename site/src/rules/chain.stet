// Puts a track's clips in the order that the evidence gives them, and finds the gaps between them.
// Temporary clips may overlap homes, so each sort has a chain of its own.
import ./chronology { Chronology }
import ./clip { Clip, Sort, Track }
import ./limits
import ./meaning
import ./network { Minute, horizon }
import ./period { Day, Period, day_at, distant_future }

// Each `placed` clip is known to come before the next. An `unplaced` one could go in several
// places.
pub data Chain { placed: List<Size>, unplaced: List<Size> }

// The chain has each of the track's clips of this sort once, and no others.
pub spec fn Chain.lists(self, clips: [Clip], track: Track, sort: Sort) -> Bool {
  (every at in @placed + @unplaced {
    at < clips.size and clips[at].track() == track and clips[at].sort() == sort
  })
    and every at in 0..clips.size {
      if clips[at].track() == track and clips[at].sort() == sort {
        @placed.count_of(at) + @unplaced.count_of(at) == 1
      }
    }
}

pub spec fn Chain.is_in_order(self, chronology: Chronology) -> Bool {
  every i in 1..@placed.size { chronology.comes_before(@placed[i - 1], @placed[i]) }
}

pub fn of(chronology: Chronology, track: Track, sort: Sort = :home) -> Chain {
  claim result.lists(chronology.clips, track, sort)
  claim result.is_in_order(chronology)

  // A clip is left out only if its order against a placed one is open.
  claim every at in result.unplaced {
    any other in result.placed {
      not chronology.comes_before(at, other) and not chronology.comes_before(other, at)
    }
  }

  var placed = List<Size>(), unplaced = List<Size>()
  ranked = best_known_first(chronology, chronology.of_sort(track, sort))
  for done, at in ranked {
    invariant is_permutation(placed + unplaced, ranked[..done])
    invariant every i in 1..placed.size { chronology.comes_before(placed[i - 1], placed[i]) }

    if placed.all(other => are_ordered(chronology, at, other)) {
      slot = placed.find_where(other => chronology.comes_before(at, other)) else placed.size
      placed.insert(slot, at)
    } else {
      unplaced.push(at)
    }
  }

  Chain { placed, unplaced: unplaced.sorted() }
}

fn are_ordered(chronology: Chronology, a: Size, b: Size) -> Bool {
  chronology.comes_before(a, b) or chronology.comes_before(b, a)
}

// A run is a clip that none of the others hands over to, and those that follow it directly.
fn runs(chronology: Chronology, clips: [Size]) -> List<List<Size>> {
  var found = List<List<Size>>()
  for first in clips {
    if clips.any(other => chronology.hands_over(other, first)) { continue }
    var run: List<Size> = [first], last = first
    while chronology.successor(last) is some(next) {
      run.push(next)
      last = next
    }

    found.push(run)
  }

  found
}

// Brings each run together, where its first clip stands. A chain places all of a run or none.
pub fn in_runs(chronology: Chronology, clips: [Size]) -> List<Size> {
  claim is_permutation(result, clips)

  order = runs(chronology, clips).flat_map(run => run)
  clips.sorted_by(at => order.find(at) else panic("every clip is in a run"))
}

// Lists the clips that surely hold some day, alone or with those that they're joined to by direct
// handovers. Their dates put them in order, unless two hold nothing but the same day.
fn anchored(chronology: Chronology, clips: [Size]) -> List<Size> {
  runs(chronology, clips)
    .filter(
      run => chronology.span(run[0]).start.last <= chronology.span(run[run.size - 1]).end.first
    )
    .flat_map(run => run)
}

// Starting with these keeps vague clips from pushing the well documented ones out of the chain,
// which would leave a gap over days that are accounted for.
fn best_known_first(chronology: Chronology, clips: [Size]) -> List<Size> {
  claim is_permutation(result, clips)

  firm = anchored(chronology, clips)
  ranked = clips.map(at => {
    span = chronology.span(at)
    neighbors = clips.count(other => are_ordered(chronology, at, other))
    (not firm.has(at), -neighbors, span.start.last - span.end.first, at)
  })

  // Sorting the ranks only reorders the clips.
  prove ranked.map(rank => rank.3) == clips
  ranked.sorted().map(rank => rank.3)
}

// Lists a track's clips of one sort by the latest that each can have begun. That keeps every order
// that's known, even for a clip that a chain couldn't place.
pub fn by_latest_start(chronology: Chronology, track: Track, sort: Sort) -> List<Size> {
  claim every at in result {
    at < chronology.clips.size
      and chronology.clips[at].track() == track
      and chronology.clips[at].sort() == sort
  }

  claim every at, clip in chronology.clips {
    if clip.track() == track and clip.sort() == sort { result.count_of(at) == 1 }
  }

  var listed = chronology.of_sort(track, sort)
  listed.sort_by(at => chronology.network.latest_minute(limits.start(at)))
  listed
}

// Someone unrecorded may have had the painting within these dates, `after` one clip and `before`
// another. A gap at either end of the chain lacks one of the two.
pub data Gap { after: Size?, before: Size?, dates: Period }

// The gap's dates take in all that this dating leaves between its two sides.
pub spec fn Gap.covers(self, times: [Minute]) -> Bool {
  opens = if @after is some(at) { meaning.end(times, at) } else { meaning.made(times) }
  closes = if @before is some(at) { meaning.start(times, at) } else { horizon }
  @dates.first <= day_at(opens) and day_at(closes) <= @dates.last
}

pub fn Chain.gaps(self, chronology: Chronology) -> List<Gap> {
  // No day goes unaccounted for, in any dating.
  claim every times: List<Minute> {
    every day: Day {
      if chronology.network.allows(times) and @misses(times, day) {
        any gap in result { gap.dates.has(day) }
      }
    }
  }

  var gaps = List<Gap>()
  for slot in 0..@placed.size + 1 {
    invariant every times: List<Minute> {
      every day: Day {
        if chronology.network.allows(times) and @misses(times, day) {
          (any gap in gaps { gap.dates.has(day) })
            or (slot <= @placed.size and day_at(@opens(times, slot)) <= day)
        }
      }
    }

    if @gap_at(chronology, slot) is some(gap) { gaps.push(gap) }
  }

  gaps
}

// There's a slot before each placed clip, and one after the last. In a dating, it opens when the
// clip before it ends, and closes when the next begins.
pub spec fn Chain.opens(self, times: [Minute], slot: Int) -> Minute {
  require 0 <= slot <= @placed.size

  if slot == 0 { meaning.made(times) } else { meaning.end(times, @placed[slot - 1]) }
}

pub spec fn Chain.closes(self, times: [Minute], slot: Int) -> Minute {
  require 0 <= slot <= @placed.size

  if slot == @placed.size { horizon } else { meaning.start(times, @placed[slot]) }
}

pub fn Chain.gap_at(self, chronology: Chronology, slot: Size) -> Gap? {
  require slot <= @placed.size

  // A gap covers all that any dating leaves in the slot. There's none only after a direct handover,
  // before a clip that began with the making, or before an artist who owned the painting on the day
  // that it was made.
  claim every times: List<Minute> {
    if chronology.network.allows(times) {
      (opens, closes) = (@opens(times, slot), @closes(times, slot))
      if result is some(gap) {
        gap.dates.first <= day_at(opens) and day_at(closes) <= gap.dates.last
      } else if slot == 0 {
        day_at(closes) <= day_at(opens)
      } else {
        opens == closes
      }
    }
  }

  claim if result is none {
    slot < @placed.size
      and if slot == 0 {
        chronology.begins_with_making(@placed[0]) or chronology.clips[@placed[0]].kind == :artist
      } else {
        chronology.hands_over(@placed[slot - 1], @placed[slot])
      }
  }

  claim if slot == 0 and @placed.size > 0 and chronology.begins_with_making(@placed[0]) {
    result is none
  }

  (after, before) = (@placed.get(slot - 1), @placed.get(slot))
  dates = match (after, before) {
    (none, none) => onward_from(chronology.made().first)
    (none, some(first)) => try gap_before(chronology, first)
    (some(a), some(b)) => try gap_between(chronology, a, b)
    (some(last), none) => onward_from(chronology.span(last).end.first)
  }

  Gap { after, before, dates }
}

// The painting exists on this day of a dating, and none of the placed clips holds it.
pub spec fn Chain.misses(self, times: [Minute], day: Day) -> Bool {
  day_at(meaning.made(times)) <= day
    and every at in @placed { not meaning.holds_on(times, at, day) }
}

// An artist can sell a painting and get it back, so being the artist isn't enough. The ownership
// has to begin with the making, or be dated to that very day.
fn gap_before(chronology: Chronology, first: Size) -> Period? {
  if chronology.begins_with_making(first) { return none }
  dates = Period { first: chronology.made().first, last: chronology.span(first).start.last }
  if chronology.clips[first].kind == :artist and dates.first == dates.last { none } else { dates }
}

fn onward_from(first: Day) -> Period { Period { first, last: distant_future } }

// There's no gap only if every dating has one clip end just as the other begins. Otherwise the gap
// covers all that any dating leaves between them.
fn gap_between(chronology: Chronology, a: Size, b: Size) -> Period? {
  claim every times: List<Minute> {
    if chronology.network.allows(times) {
      (left, arrived) = (meaning.end(times, a), meaning.start(times, b))
      if result is some(gap) {
        gap.first <= day_at(left) and day_at(arrived) <= gap.last
      } else {
        left == arrived
      }
    }
  }

  if chronology.hands_over(a, b) { return none }
  Period { first: chronology.span(a).end.first, last: chronology.span(b).start.last }
}

// A sale room has to ask about any gap in these years, when so much art was looted.
pub const nazi_era = period.years(1933, 1945) else panic("these years are in the calendar")

pub fn Gap.touches_nazi_era(self) -> Bool { @dates.overlaps(nazi_era) }
