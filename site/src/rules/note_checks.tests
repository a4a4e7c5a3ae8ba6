// Checks the sources that a draft's lines cite, for other tests to share.
import ./dossier { Dossier }
import ./drafts { dates_of_gap, states_handover }
import ./helpers { worked_out }
import ./limits
import ./line { Line }
import ./period { Period }
import ./provenance { draft }
import ./worlds { SmallCount }

// Each line's sources bear it out alone, and none that was added to them can be spared.
pub fn check_notes(dossier: Dossier) {
  for section in draft(dossier, worked_out(dossier)).filter(it => it.heading != "Sources") {
    for i, line in section.lines {
      var in_use = List<Int>(), mentioning = List<Int>()
      for at, source in dossier.sources {
        if source.is_set_aside { continue }
        in_use.push(at + 1)
        if line.clip is some(clip) and source.mentions(dossier.clips[clip].id) {
          mentioning.push(at + 1)
        }
      }

      expect line.notes == in_use.filter(number => line.notes.has(number))
      expect mentioning.all(number => line.notes.has(number))
      expect bear_out(line.notes, dossier, section.lines, i)
      for added in line.notes.filter(number => not mentioning.has(number)) {
        expect not bear_out(line.notes.filter(it => it != added), dossier, section.lines, i)
      }
    }
  }
}

// Switches off all but these sources, as a checker might, and sees if the page still gives the
// line's dates and any "from the above", and has a loan's days within the clips that it names.
fn bear_out(numbers: [Int], dossier: Dossier, lines: [Line], i: Int) -> Bool {
  var cited = copy dossier
  for at, source in dossier.sources { cited.set_aside(source.id, not numbers.has(at + 1)) }
  (found, line) = (worked_out(cited), lines[i])
  (above, below) = (lines.get(i - 1)?.clip, lines.get(i + 1)?.clip)
  at = line.clip
    else return dates_of_gap(line.text) == Period {
      first: above.map(clip => found.span(clip).end.first) else found.made().first,
      last: below.map(clip => found.span(clip).start.last) else period.distant_future,
    }

  (span, printed) = (found.span(at), worked_out(dossier).span(at))
  span.start == printed.start
    and (span.end == printed.end or not line.text.contains("; until "))
    and (not line.text.contains("from the above")
      or above.map(giver => states_handover(draft(cited, found), giver, at)) == true)
    and [line.town, line.lender].all(
      named => named.map(outer => limits.shows_days_within(found.network, at, outer)) else true
    )
}

// Files the facts a few to a source, behind a source that has them all and is switched off.
pub fn refiled(dossier: Dossier, per_source: SmallCount) -> Dossier {
  facts = dossier.statements().map(statement => statement.fact)
  var file = copy dossier
  for source in dossier.sources { file.remove_source(source.id) }
  file.set_aside(file.add_source("Monograph", "", facts), true)
  for few in facts.chunks(per_source) { _ = file.add_source("Paper", "", few) }
  file
}
