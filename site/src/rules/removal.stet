// Proves that removing evidence never narrows a range, even if clips go with it. Nothing here runs
// in the page.
//
// Take the network of the fuller dossier, and drop the points of the clips that are gone. What's
// left still respects the remaining evidence. The page finds the loosest network that does, so its
// ranges are at least as wide.
import ./chronology { Chronology, encloses, work_out }
import ./clip { Clip }
import ./dossier { Dossier, position }
import ./evidence { Fact, Statement }
import ./limits { respects, respects_fact, respects_tracks }
import ./meaning { dating_size, is_allowed }
import ./network { Minute, Network }

// The proof builds a list of points, and a list has to have room for them.
pub const most_clips = 1_000_000_000_000

// Every range is at least as wide as it was, for the making and for each clip that's still there.
pub spec fn is_no_narrower(after: Chronology, before: Chronology) -> Bool {
  encloses(after.made(), before.made()) and every a, clip in after.clips {
    every b, same in before.clips {
      if clip.id == same.id {
        encloses(after.span(a).start, before.span(b).start)
          and encloses(after.span(a).end, before.span(b).end)
      }
    }
  }
}

// Each edit that removes evidence claims that the dossier then `says_no_more_than` it did.
pub proof fn removing_evidence_never_narrows(lesser: Dossier, fuller: Dossier) {
  require lesser.says_no_more_than(fuller) and lesser.clips.size <= most_clips
  claim if lesser.statements() returns less and fuller.statements() returns more {
    if work_out(fuller.clips, more) returns some(before)
        and work_out(lesser.clips, less) returns outcome {
      outcome is some(after) and is_no_narrower(after, before)
    }
  }

  dossier.fewer_sources_state_less(lesser, fuller)
  if lesser.statements() returns less and fuller.statements() returns more {
    fewer_clips_never_narrow(lesser.clips, less, fuller.clips, more)
  }
}

spec fn has_distinct_ids(clips: [Clip]) -> Bool {
  every i in 0..clips.size {
    every j in 0..i { clips[j].id != clips[i].id }
  }
}

spec fn is_among(few: [Clip], all: [Clip]) -> Bool {
  has_distinct_ids(few) and has_distinct_ids(all) and every clip in few { all.has(clip) }
}

proof fn fewer_clips_never_narrow(few: [Clip], less: [Statement], all: [Clip], more: [Statement]) {
  require is_among(few, all) and few.size <= most_clips
  require every statement in less { more.has(statement) }
  claim if work_out(all, more) returns some(before) and work_out(few, less) returns outcome {
    outcome is some(after) and is_no_narrower(after, before)
  }

  if work_out(all, more) returns some(before) and work_out(few, less) returns outcome {
    part = before.network.restricted(former_points(few, all))
    part_respects_tracks(part, few, before.network, all)
    prove every statement in less { respects_fact(part, few, statement.fact) } by {
      part_respects_fact(part, few, before.network, all, statement.fact)
    }

    // A dating of the fuller dossier serves for this one too, so there's no contradiction.
    prove every times: List<Minute> {
      if is_allowed(times, all, more) { outcome is not none }
    } by {
      part_is_allowed(
        former_points(few, all).map(point => times[point]),
        few,
        less,
        times,
        all,
        more,
      )
    }

    // The part respects what's left, so the page's answer can't be tighter.
    prove outcome is some(after) and part.is_as_tight_as(after.network)
    if outcome is some(after) { looser_is_no_narrower(after, part, before) }
  }
}

// Gives the position that a clip had among `all`.
fn former_place(few: [Clip], all: [Clip], at: Size) -> Size {
  require at < few.size

  position(all, few[at].id) else 0
}

// Gives the number that each point had before the other clips went.
fn former_points(few: [Clip], all: [Clip]) -> List<Size> {
  proved require is_among(few, all) and few.size <= most_clips
  claim result.size == dating_size(few)
  claim every point in 0..result.size { result[point] == former_point(few, all, point) }
  claim every point in result { point < dating_size(all) }

  List.filled_by(limits.point_count(few), point => former_point(few, all, point))
}

fn former_point(few: [Clip], all: [Clip], point: Size) -> Size {
  require point < 2 * few.size + 2

  // The origin and the making stay where they are. Any other point is a start or an end of a clip.
  if point < 2 { point } else { 2 * former_place(few, all, point / 2 - 1) + 2 + point % 2 }
}

spec fn is_part(part: Network, few: [Clip], whole: Network, all: [Clip]) -> Bool {
  is_among(few, all)
    and part.leads.size == dating_size(few)
    and whole.leads.size == dating_size(all)
    and every a in 0..part.leads.size {
      every b in 0..part.leads.size {
        part.leads[a][b] == whole.leads[former_point(few, all, a)][former_point(few, all, b)]
      }
    }
}

proof fn part_respects_tracks(part: Network, few: [Clip], whole: Network, all: [Clip]) {
  require is_part(part, few, whole, all) and respects_tracks(whole, all)
  claim respects_tracks(part, few)
}

proof fn part_respects_fact(part: Network, few: [Clip], whole: Network, all: [Clip], fact: Fact) {
  require is_part(part, few, whole, all) and respects_fact(whole, all, fact)
  claim respects_fact(part, few, fact)
}

proof fn looser_is_no_narrower(after: Chronology, part: Network, before: Chronology) {
  require is_part(part, after.clips, before.network, before.clips)
  require part.is_as_tight_as(after.network)
  claim is_no_narrower(after, before)
}

proof fn part_is_allowed(
  part: List<Minute>,
  few: [Clip],
  less: [Statement],
  whole: List<Minute>,
  all: [Clip],
  more: [Statement],
) {
  require is_among(few, all) and is_allowed(whole, all, more)
  require every statement in less { more.has(statement) }
  require part.size == dating_size(few)
  require every point in 0..part.size { part[point] == whole[former_point(few, all, point)] }
  claim is_allowed(part, few, less)
}
