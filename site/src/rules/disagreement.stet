// Asks whether some statements disagree, which is to say that no dating fits them all.
import ./chronology { Chronology, work_out }
import ./clip { Clip }
import ./evidence { Statement }
import ./glance
import ./limits
import ./meaning { is_allowed }
import ./network { Minute, Network }

pub spec fn is_impossible(clips: [Clip], statements: [Statement]) -> Bool {
  every times: List<Minute> { not is_allowed(times, clips, statements) }
}

// These say how hard to look, quickest first. None finds a disagreement that isn't there.
pub type Effort =
  // This misses any that depends on clips of one track not overlapping.
  | at_a_glance
  // This settles the order of clips two at a time, as the date ranges do. So it finds any date
  // that's outside a range, but misses what shows only once whole orders are tried.
  | pair_by_pair
  // This misses nothing.
  | in_every_order

// Trying one likely dating first changes no answer. It spares a network wherever that dating fits.
pub fn is_found(
  clips: [Clip],
  statements: [Statement],
  effort: Effort,
  tries_dating: Bool = true,
) -> Bool {
  claim if result and effort == :in_every_order { is_impossible(clips, statements) }

  if effort == :at_a_glance { return glance.finds_clash(clips, statements) }
  if effort == :in_every_order and glance.finds_clash(clips, statements) { return true }
  involved = mentioned(clips, statements)
  if tries_dating and glance.finds_dating(involved, statements) { return false }
  if effort == :pair_by_pair { return network_finds_clash(involved, statements) }

  // The first of these is quicker, and the claim rests on the second.
  work_out(involved, statements) is none and work_out(clips, statements) is none
}

fn network_finds_clash(clips: [Clip], statements: [Statement]) -> Bool {
  claim every times: List<Minute> {
    if result { not is_allowed(times, clips, statements) }
  }

  Network(limits.point_count(clips)).settled(limits.rules(clips, statements)) is none
}

// A clip that no statement mentions can go anywhere, and would only slow the test down.
fn mentioned(clips: [Clip], statements: [Statement]) -> List<Clip> {
  clips.filter(clip => statements.any(statement => statement.fact.mentions(clip.id)))
}

// This is `work_out`, but it gives up sooner on a disagreement that shows at a glance.
pub fn work_out_quickly(clips: [Clip], statements: [Statement]) -> Chronology? {
  if glance.finds_clash(clips, statements) { none } else { work_out(clips, statements) }
}

// Drops statements for as long as the rest `disagree`. Returns none if they didn't to begin with.
pub fn fewest(statements: [Statement], disagree: pure fn([Statement]) -> Bool) -> List<Statement>? {
  claim if result is some(named) {
    disagree(named) and every statement in named { statements.has(statement) }
  }

  if not disagree(statements) { return none }

  // Most statements are innocent, so they're let off in batches, which shrink to one at a time.
  var named: List<Statement> = statements
  var batch = named.size
  while batch > 1 {
    batch = batch.ceil_div(2)
    var at: Size = 0
    while at < named.size {
      rest = named[..at] + named[min(at + batch, named.size)..]
      if disagree(rest) { named = rest } else { at += batch }
    }
  }

  named
}
