// Finds the town and the lender that a loan's line names. Clips are named here by their positions.
import ./chronology { Chronology }
import ./clip { Track }
import ./limits { shows_days_within }
import ./outings

pub fn lender(chronology: Chronology, loan: Size) -> Size? {
  only(around(chronology, loan, :ownership, false))
}

// A temporary place has the painting throughout its stay, but a home may not.
pub fn town(chronology: Chronology, loan: Size) -> Size? {
  visited = around(chronology, loan, :place, true)
  if not visited.is_empty() { return only(visited) }
  home = try only(around(chronology, loan, :place, false))
  if outings.may_leave_town(chronology, loan) { none } else { home }
}

// Lists the clips of this sort whose spells surely include all the loan's days.
fn around(chronology: Chronology, loan: Size, track: Track, is_temporary: Bool) -> List<Size> {
  chronology.of_sort(track, is_temporary)
    .filter(at => shows_days_within(chronology.network, loan, at))
}

// Two clips both fit a loan that lasted only for the day on which one gave way to the other.
fn only(clips: [Size]) -> Size? {
  if clips is [at] { at } else { none }
}
