// The lines of a draft, and what each has to mean. The spec functions here never run in the page.
// They're the standard that entries.stet and provenance.stet are proved against.
import ./chain { nazi_era }
import ./chronology { Chronology }
import ./citations { fits_notes, follows_from }
import ./clip { Clip }
import ./dossier { Dossier }
import ./loans
import ./meaning
import ./network { Minute }
import ./period { Day, Period, day_at }
import ./wording { arrival, stretch }

pub type Tone = plain | gap | nazi_era_gap

// `notes` has the numbers of the sources that the line cites. An owner's or a keeper's line has the
// position of its `clip`, and a loan's has those of any `town` and `lender` that it names.
pub data Line {
  text: Text,
  notes: List<Int> = [],
  tone: Tone = :plain,
  clip: Size? = none,
  town: Size? = none,
  lender: Size? = none,
}

pub data Section { heading: Text, lines: List<Line> }

pub fn Line.marks(self) -> Text {
  if @notes.is_empty() { "" } else { " [{@notes.map(number => "{number}").join(", ")}]" }
}

// A clip's line opens with its name, any town, and how it came by the painting.
pub spec fn Line.opening(self, chronology: Chronology, at: Size) -> [u8] {
  require at < chronology.clips.size

  clip = chronology.clips[at]
  venue = if @town is some(place) and chronology.clips.get(place) is some(stay) {
    stay.name.bytes + ", "
  } else {
    []
  }

  clip.name.bytes + ", " + venue + arrival(clip.kind, chronology.follows_another(at))
}

pub spec fn Line.names(self, chronology: Chronology, at: Size) -> Bool {
  at < chronology.clips.size and @text.bytes.starts_with(@opening(chronology, at))
}

pub spec fn Line.says_from_above(self, chronology: Chronology, at: Size) -> Bool {
  at < chronology.clips.size
    and @text.bytes.starts_with(@opening(chronology, at) + " from the above")
}

// Only a loan's line names a town or a lender, and a lender ends the sentence. Each had the
// painting throughout the loan, and the line's sources show that the loan's days fell within
// theirs. No seizure can have come between the lender and the loan.
pub spec fn Line.credits(self, dossier: Dossier, chronology: Chronology, at: Size) -> Bool {
  require at < chronology.clips.size

  (chronology.clips[at].kind == :loan or (@town is none and @lender is none))
    and (if @town is some(place) {
      loans.fits(chronology, at, place, :place) and @bears_out(dossier, chronology, at, place)
    })
    and if @lender is some(owner) {
      loans.fits(chronology, at, owner, :ownership)
        and loans.was_free_to_lend(chronology, at, owner)
        and @bears_out(dossier, chronology, at, owner)
        and @ends_with_lender(chronology.clips[owner].name)
    }
}

pub spec fn Line.is_entry_for(self, dossier: Dossier, chronology: Chronology, at: Size) -> Bool {
  @clip == at and @names(chronology, at) and @credits(dossier, chronology, at)
}

spec fn Line.bears_out(
  self,
  dossier: Dossier,
  chronology: Chronology,
  loan: Size,
  at: Size,
) -> Bool {
  every times: List<Minute> {
    if follows_from(chronology, dossier) and fits_notes(times, dossier, @notes) {
      meaning.has_days_within(times, loan, at)
    }
  }
}

spec fn Line.ends_with_lender(self, name: Str) -> Bool {
  @text.bytes.ends_with("; lent by ".bytes + name + if name.ends_with(".") { "" } else { "." })
}

// The line gives these dates as a gap, and warns of them just if they touch 1933–1945.
pub spec fn Line.states_gap(self, dates: Period) -> Bool {
  is_flagged = dates.first <= nazi_era.last and nazi_era.first <= dates.last
  close = if is_flagged { ". This overlaps 1933–1945.]" } else { ".]" }
  @tone == (if is_flagged { Tone.nazi_era_gap } else { Tone.gap })
    and stretch(dates) returns _
    and @text.bytes.ends_with(" Others may have owned it ".bytes + stretch(dates) + close)
}

pub spec fn has_gap_on(lines: [Line], day: Day) -> Bool {
  any line in lines {
    any dates: Period { dates.has(day) and line.states_gap(dates) }
  }
}

// The painting exists on this day of a dating, and has no recorded owner.
pub spec fn is_unowned(times: [Minute], clips: [Clip], day: Day) -> Bool {
  day_at(meaning.made(times)) <= day and every at in 0..clips.size {
    clips[at].track() != :ownership or not meaning.holds_on(times, at, day)
  }
}

pub spec fn has_entry(lines: [Line], at: Int) -> Bool {
  any line in lines { line.clip == at }
}

// Each line is about one of the clips at these positions, in the same order.
pub spec fn are_entries(lines: [Line], chronology: Chronology, positions: [Size]) -> Bool {
  lines.size == positions.size
    and every i, at in positions { lines[i].clip == at and lines[i].names(chronology, at) }
}

pub spec fn give_due_credit(lines: [Line], dossier: Dossier, chronology: Chronology) -> Bool {
  every line in lines {
    if line.clip is some(at) {
      at < chronology.clips.size and line.credits(dossier, chronology, at)
    }
  }
}

// The line is a gap or an owner's. An owner's comes straight after another only where there was a
// direct handover, and says "from the above" just there.
pub spec fn belongs_in_history(lines: [Line], i: Int, chronology: Chronology) -> Bool {
  require 0 <= i < lines.size

  at = lines[i].clip else return lines[i].tone != :plain
  clip = chronology.clips.get(at) else return false
  above = if i == 0 { none } else { lines[i - 1].clip }
  clip.track() == :ownership
    and lines[i].names(chronology, at)
    and lines[i].says_from_above(chronology, at) == (above is not none)
    and if above is some(giver) { chronology.hands_over(giver, at) }
}

// Each line is a clip's, and says "from the above" just if the one above is known to hand over to
// it.
pub spec fn state_handovers(lines: [Line], chronology: Chronology) -> Bool {
  every i, line in lines {
    line.clip is some(at)
      and line.says_from_above(chronology, at)
        == (i > 0 and lines[i - 1].clip is some(giver) and chronology.hands_over(giver, at))
  }
}
