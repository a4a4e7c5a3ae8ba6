// Drafts the ownership history, and says no more than the evidence does. This file chooses the
// sections and the order of their lines. entries.stet writes each, and line.stet says what it
// means.
import ./chain { Chain }
import ./chronology { Chronology }
import ./citations { Citer }
import ./clip { Clip }
import ./dossier { Dossier }
import ./entries { gap_line, keeper_line, owner_line }
import ./line {
  Line, Section, are_entries, belongs_in_history, give_due_credit, has_entry, has_gap_on,
  is_unowned, state_handovers,
}
import ./network { Minute }
import ./period { Day, day_at }
import ./wording

const history_heading = "Provenance"
const other_owners_heading = "Other owners, whose place in the order isn't known"
const custody_heading = "Loans and other custody"
const exhibited_heading = "Exhibited"

pub fn draft(dossier: Dossier, chronology: Chronology) -> List<Section> {
  claim result.size > 0 and result[0].heading == history_heading

  // A day without a recorded owner, in any dating, lies within a gap that's printed.
  claim every times: List<Minute> {
    every day: Day {
      if chronology.network.allows(times) and is_unowned(times, chronology.clips, day) {
        has_gap_on(result[0].lines, day)
      }
    }
  }

  // The history has the owners in the order of the evidence, with gaps and nothing else between.
  claim result[0].lines.filter_map(line => line.clip) == chain.of(chronology, :ownership).placed
  claim every i in 0..result[0].lines.size { belongs_in_history(result[0].lines, i, chronology) }

  // The other owners have their handovers too, and no gaps.
  claim every section in result {
    if section.heading == other_owners_heading { state_handovers(section.lines, chronology) }
  }

  // No borrower is printed among the owners, and no owner anywhere else.
  claim every section in result {
    every line in section.lines {
      if line.clip is some(at) {
        line.names(chronology, at)
          and if chronology.clips[at].track() == :ownership {
            section.heading == history_heading or section.heading == other_owners_heading
          } else if chronology.clips[at].is_temporary and chronology.clips[at].kind == :loan {
            section.heading == exhibited_heading
          } else {
            section.heading == custody_heading
          }
      }
    }
  }

  // What a line says of a town or a lender is true, and rests on the sources that it cites.
  claim every section in result { give_due_credit(section.lines, dossier, chronology) }

  // No owner and no loan is left out.
  claim every at, clip in chronology.clips {
    if clip.track() == :ownership or clip.kind == :loan {
      any section in result { has_entry(section.lines, at) }
    }
  }

  citer = Citer(dossier)
  owners = chain.of(chronology, :ownership)
  apart = chain.in_runs(chronology, owners.unplaced)
  (kept, shown) = (other_custody(chronology), exhibitions(chronology))
  sections: List<Section> = [
    Section { heading: history_heading, lines: history(citer, chronology, owners) },
    Section { heading: other_owners_heading, lines: other_owners(citer, chronology, apart) },
    Section { heading: custody_heading, lines: keeper_lines(citer, chronology, kept) },
    Section { heading: exhibited_heading, lines: keeper_lines(citer, chronology, shown) },
    Section { heading: "Sources", lines: bibliography(dossier) },
  ]
  prove every at in owners.placed { has_entry(sections[0].lines, at) }
  prove every at, clip in chronology.clips {
    if clip.track() == :ownership {
      has_entry(sections[0].lines, at) or has_entry(sections[1].lines, at)
    }
  }

  prove every at, clip in chronology.clips {
    if clip.kind == :loan { kept.has(at) or shown.has(at) }
  }

  prove every at in kept { has_entry(sections[2].lines, at) }
  prove every at in shown { has_entry(sections[3].lines, at) }
  sections.filter(section => not section.lines.is_empty())
}

fn is_exhibition(clip: Clip) -> Bool { clip.is_temporary and clip.kind == :loan }

fn is_other_custody(clip: Clip) -> Bool {
  clip.track() == :custody and clip.kind != :possession and not is_exhibition(clip)
}

fn exhibitions(chronology: Chronology) -> List<Size> {
  spec clips = chronology.clips
  claim every at in result { at < clips.size and is_exhibition(clips[at]) }
  claim every at, clip in clips {
    if is_exhibition(clip) { result.has(at) }
  }

  chain.by_latest_start(chronology, :custody, :temporary)
    .filter(at => is_exhibition(chronology.clips[at]))
}

// The homes come first, and then the temporary clips.
fn other_custody(chronology: Chronology) -> List<Size> {
  spec clips = chronology.clips
  claim every at in result { at < clips.size and is_other_custody(clips[at]) }
  claim every at, clip in clips {
    if is_other_custody(clip) { result.has(at) }
  }

  keepers = chain.by_latest_start(chronology, :custody, :home)
    + chain.by_latest_start(chronology, :custody, :temporary)
  keepers.filter(at => is_other_custody(chronology.clips[at]))
}

fn keeper_lines(citer: Citer, chronology: Chronology, positions: [Size]) -> List<Line> {
  claim are_entries(result, chronology, positions)
  claim give_due_credit(result, citer.dossier, chronology)
  claim every at in positions { has_entry(result, at) }

  positions.map(at => keeper_line(citer, chronology, at))
}

fn other_owners(citer: Citer, chronology: Chronology, owners: [Size]) -> List<Line> {
  claim are_entries(result, chronology, owners) and state_handovers(result, chronology)
  claim give_due_credit(result, citer.dossier, chronology)
  claim every at in owners { has_entry(result, at) }

  List.filled_by(owners.size, i => owner_line(citer, chronology, owners, i))
}

fn history(citer: Citer, chronology: Chronology, owners: Chain) -> List<Line> {
  proved require owners.lists(chronology.clips, :ownership, :home)
  claim not result.is_empty() and give_due_credit(result, citer.dossier, chronology)
  claim result.filter_map(line => line.clip) == owners.placed
  claim every i in 0..result.size { belongs_in_history(result, i, chronology) }
  claim every times: List<Minute> {
    every day: Day {
      if chronology.network.allows(times) and owners.misses(times, day) { has_gap_on(result, day) }
    }
  }

  var lines = List<Line>()
  for slot in 0..owners.placed.size + 1 {
    invariant (slot == 0) == lines.is_empty() and give_due_credit(lines, citer.dossier, chronology)
    invariant lines.filter_map(line => line.clip) == owners.placed[..min(slot, owners.placed.size)]
    invariant if 0 < slot <= owners.placed.size {
      lines[lines.size - 1].clip == owners.placed[slot - 1]
    }

    invariant every i in 0..lines.size { belongs_in_history(lines, i, chronology) }
    invariant every times: List<Minute> {
      every day: Day {
        if chronology.network.allows(times) and owners.misses(times, day) {
          has_gap_on(lines, day)
            or (slot <= owners.placed.size and day_at(owners.opens(times, slot)) <= day)
        }
      }
    }

    if owners.gap_at(chronology, slot) is some(gap) { lines.push(gap_line(citer, chronology, gap)) }
    if slot < owners.placed.size {
      lines.push(owner_line(citer, chronology, owners.placed, slot))
    }
  }

  lines
}

fn bibliography(dossier: Dossier) -> List<Line> {
  claim every line in result { line.clip is none }

  dossier.sources
    .filter(source => not source.is_set_aside and not source.facts.is_empty())
    .map(source => Line { text: wording.numbered_title(dossier, source) })
}
