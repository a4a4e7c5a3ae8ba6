// Finds the sources that a limit on a date rests on.
import ./clip { Clip }
import ./disagreement { fewest, is_found }
import ./evidence { DateVerb, Fact, Statement, source_ids }
import ./period { Period, distant_future, distant_past }

// These are the ids of the sources that keep an edge from being any earlier, and any later.
pub data Grounds { earliest: List<Int>, latest: List<Int> }

// `verb` says which edge of the clip is meant, and `range` is what was worked out for it.
pub fn of(
  clips: [Clip],
  statements: [Statement],
  clip: Int,
  verb: DateVerb,
  range: Period,
) -> Grounds {
  var found = Grounds { earliest: [], latest: [] }
  if range.has_start() {
    earlier = Period { first: distant_past, last: range.first - 1 }
    found.earliest = sources_against(clips, statements, :dated(clip, verb, earlier))
  }

  if range.has_end() {
    later = Period { first: range.last + 1, last: distant_future }
    found.latest = sources_against(clips, statements, :dated(clip, verb, later))
  }

  found
}

// Supposes that the fact is true, and sees which sources object. The ranges are worked out pair by
// pair, so that effort always finds the objection, where a glance might not.
fn sources_against(clips: [Clip], statements: [Statement], fact: Fact) -> List<Int> {
  supposed = Statement { source: 0, fact }

  // Trying a dating first would slow this down among temporary clips, where one seldom fits.
  named = fewest(
    statements + [supposed],
    rest => is_found(clips, rest, :pair_by_pair, tries_dating: false),
  ) else panic("the fact is outside the range")
  source_ids(named.filter(statement => statement != supposed))
}
