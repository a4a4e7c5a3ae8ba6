// Finds the town and the lender that a loan's line names. Clips are named here by their positions.
import ./chronology { Chronology }
import ./clip { Sort, Track }
import ./limits { in_order, shows_days_within, start }
import ./meaning { has_days_within, has_it_throughout }
import ./network { Minute }
import ./out_of_town
import ./period { Day, last_minute }

// The clip is on this track, and had the painting throughout the loan in every dating.
pub spec fn fits(chronology: Chronology, loan: Size, at: Size, track: Track) -> Bool {
  clips = chronology.clips
  loan < clips.size
    and at < clips.size
    and clips[at].track() == track
    and every times: List<Minute> {
      (if chronology.network.allows(times) { has_days_within(times, loan, at) })
        and if chronology.allows(times) { has_it_throughout(times, clips, at, loan) }
    }
}

// In no dating did a seizure keep this owner from having a say in the loan.
pub spec fn was_free_to_lend(chronology: Chronology, loan: Size, owner: Size) -> Bool {
  every times: List<Minute> {
    if chronology.network.allows(times) {
      not meaning.is_out_of_hand(times, chronology.clips, owner, loan)
    }
  }
}

// No clip of the same sort is seen to include the loan's days too, and nor is a temporary one.
spec fn has_no_rival(chronology: Chronology, loan: Size, at: Size) -> Bool {
  require at < chronology.clips.size

  named = chronology.clips[at]
  every other, clip in chronology.clips {
    if other != at
        and clip.track() == named.track()
        and (clip.is_temporary or not named.is_temporary) {
      not shows_days_within(chronology.network, loan, other)
    }
  }
}

pub fn lender(chronology: Chronology, loan: Size) -> Size? {
  require loan < chronology.clips.size
  claim if result is some(at) {
    fits(chronology, loan, at, :ownership) and has_no_rival(chronology, loan, at)
  }

  claim if result is some(at) { was_free_to_lend(chronology, loan, at) }

  // No owner is temporary, so the painting is never away from one.
  prove every times: List<Minute> {
    every day: Day {
      not meaning.is_out(times, chronology.clips, :ownership, last_minute(day))
    }
  }

  owner = try only(around(chronology, loan, :ownership, :home))
  for at, clip in chronology.clips {
    if clip.kind == :seizure and not is_clear_of(chronology, at, loan, owner) { return none }
  }

  owner
}

// The seizure is known to have come after the loan, or to have begun before this ownership and been
// over before the loan.
fn is_clear_of(chronology: Chronology, seizure: Size, loan: Size, owner: Size) -> Bool {
  chronology.comes_before(loan, seizure)
    or (chronology.network.implies(in_order(start(seizure), start(owner)))
      and chronology.comes_before(seizure, loan))
}

// A temporary place has the painting throughout its stay, but a home may not.
pub fn town(chronology: Chronology, loan: Size) -> Size? {
  require loan < chronology.clips.size and chronology.clips[loan].kind == :loan
  claim if result is some(at) {
    fits(chronology, loan, at, :place) and has_no_rival(chronology, loan, at)
  }

  visited = around(chronology, loan, :place, :temporary)
  if not visited.is_empty() { return only(visited) }
  home = try only(around(chronology, loan, :place, :home))
  if out_of_town.may_leave_town(chronology, loan) { none } else { home }
}

// Lists the clips of this sort whose spells surely include all the loan's days.
fn around(chronology: Chronology, loan: Size, track: Track, sort: Sort) -> List<Size> {
  chronology.of_sort(track, sort).filter(at => shows_days_within(chronology.network, loan, at))
}

// Two clips both fit a loan that lasted only for the day on which one gave way to the other.
fn only(clips: [Size]) -> Size? {
  if clips is [at] { at } else { none }
}
