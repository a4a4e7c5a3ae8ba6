// Says how the timeline draws a clip's bar, apart from its two edges.
import ./absences
import ./chronology { Chronology }
import ./meaning { has_painting, is_away }
import ./network { Minute }
import ./period { Day, Period, any_has, without }

// A home's spell surely includes the `doubtful` days, but the painting may be away on them.
pub data Shading { certain: List<Period>, doubtful: List<Period> = [], away: List<Period> = [] }

pub fn of(chronology: Chronology, at: Size) -> Shading {
  require at < chronology.clips.size
  spec clips = chronology.clips
  claim every times: List<Minute> {
    every day: Day {
      if chronology.allows(times) {
        (if any_has(result.certain, day) { has_painting(times, clips, at, day) })
          and if any_has(result.away, day) { is_away(times, clips, clips[at].track(), day) }
      }
    }
  }

  (clip, span) = (chronology.clips[at], chronology.span(at))
  spell: List<Period> = if span.certain() is some(dates) { [dates] } else { [] }
  if clip.is_temporary { return Shading { certain: spell } }

  away = absences.certain(chronology, clip.track())
  present = without(spell, away)
  certain = without(present, absences.possible(chronology, clip.track()))

  // Absences may overlap, and taking away what lies between them joins them up.
  reach = [span.possible()]
  Shading {
    certain,
    doubtful: without(present, certain),
    away: without(reach, without(reach, away)),
  }
}
