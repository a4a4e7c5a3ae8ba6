// Puts a track's clips in the order that the evidence gives them, and finds the gaps between them.
import ./chronology { Chronology }
import ./clip { Track }
import ./meaning
import ./network { Minute }
import ./period { Day, Period, day_at, distant_future }

// Each `placed` clip is known to come before the next. An `unplaced` one could go in several
// places.
pub data Chain { placed: List<Size>, unplaced: List<Size> }

pub fn of(chronology: Chronology, track: Track) -> Chain {
  var placed = List<Size>(), unplaced = List<Size>()
  for at in best_known_first(chronology, track) {
    if placed.all(other => are_ordered(chronology, at, other)) {
      placed.insert(placed.count(other => chronology.comes_before(other, at)), at)
    } else {
      unplaced.push(at)
    }
  }

  Chain { placed, unplaced: unplaced.sorted() }
}

fn are_ordered(chronology: Chronology, a: Size, b: Size) -> Bool {
  chronology.comes_before(a, b) or chronology.comes_before(b, a)
}

// Starting with these keeps one vague clip from pushing the well documented ones out of the chain.
fn best_known_first(chronology: Chronology, track: Track) -> List<Size> {
  clips = chronology.on_track(track)
  ranked = clips.map(at => {
    span = chronology.span(at)
    neighbors = clips.count(other => are_ordered(chronology, at, other))
    (span.certain() is none, -neighbors, span.start.last - span.end.first, at)
  })

  ranked.sorted().map(rank => rank.3)
}

// Someone unrecorded may have had the painting within these dates, `after` one clip and `before`
// another. A gap at either end of the chain lacks one of the two.
pub data Gap { after: Size?, before: Size?, dates: Period }

pub fn Chain.gaps(self, chronology: Chronology) -> List<Gap> {
  made = chronology.made().first
  first = @placed.first() else return [Gap { after: none, before: none, dates: onward_from(made) }]
  var gaps = List<Gap>()
  if gap_before(chronology, first) is some(dates) {
    gaps.push(Gap { after: none, before: first, dates })
  }

  for i in 1..@placed.size {
    (after, before) = (@placed[i - 1], @placed[i])
    if gap_between(chronology, after, before) is some(dates) {
      gaps.push(Gap { after, before, dates })
    }
  }

  last = @placed[@placed.size - 1]
  gaps.push(Gap { after: last, before: none, dates: onward_from(chronology.span(last).end.first) })
  gaps
}

// An artist can sell a painting and get it back, so being the artist isn't enough. The ownership
// has to be dated to the very day of the making.
fn gap_before(chronology: Chronology, first: Size) -> Period? {
  dates = Period { first: chronology.made().first, last: chronology.span(first).start.last }
  if chronology.clips[first].kind == :artist and dates.first == dates.last { none } else { dates }
}

fn onward_from(first: Day) -> Period { Period { first, last: distant_future } }

// There's no gap only if every dating has one clip end just as the other begins. Otherwise the gap
// covers all that any dating leaves between them.
fn gap_between(chronology: Chronology, a: Size, b: Size) -> Period? {
  claim every times: List<Minute> {
    if chronology.network.allows(times) {
      (left, arrived) = (meaning.end(times, a), meaning.start(times, b))
      if result is some(gap) {
        gap.first <= day_at(left) and day_at(arrived) <= gap.last
      } else {
        left == arrived
      }
    }
  }

  if chronology.hands_over(a, b) { return none }
  Period { first: chronology.span(a).end.first, last: chronology.span(b).start.last }
}

// A sale room has to ask about any gap in these years, when so much art was looted.
pub const nazi_era = period.years(1933, 1945) else panic("these years are in the calendar")

pub fn Gap.touches_nazi_era(self) -> Bool { @dates.overlaps(nazi_era) }
