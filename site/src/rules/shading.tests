import ./helpers { worked_out }
import ./holders { standing }
import ./worlds { Tale }

test "a bar is drawn as the playhead reads, and no two of its parts overlap" (tale: Tale) {
  found = worked_out(tale.dossier())
  for at in 0..found.clips.size {
    (drawn, span) = (of(found, at), found.span(at))
    for day in 1..=10 {
      shown = standing(found, at, day)
      is_in_spell = span.start.last <= day <= span.end.first
      expect any_has(drawn.certain, day) == (shown == :certain)
      expect any_has(drawn.doubtful, day) == (is_in_spell and shown == :possible)
      if any_has(drawn.away, day) { expect shown == :ruled_out }
      if is_in_spell { expect any_has(drawn.away, day) == (shown == :ruled_out) }
      expect (drawn.certain + drawn.doubtful + drawn.away).count(dates => dates.has(day)) <= 1
    }
  }
}
