// Generates small dossiers, in which facts often bear on each other.
import ./dossier { Dossier, objection }
import ./evidence { DateVerb, Fact, LinkVerb }
import ./helpers { dossier_of }
import ./period { Period }

pub type SmallId = Int where 1 <= it <= 6
pub type SmallDay = Int where 1 <= it <= 9

pub type SmallFact =
  | dated(SmallId, DateVerb, SmallDay, SmallDay)
  | linked(SmallId, LinkVerb, SmallId)

pub fn SmallFact.fact(self) -> Fact {
  match self {
    :dated(clip, verb, a, b) => :dated(clip, verb, Period { first: min(a, b), last: max(a, b) })
    :linked(clip, verb, other) => :linked(clip, verb, other)
  }
}

// Clips 1 to 3 are owners, 4 and 5 are loans, and 6 is a place.
pub fn world(facts: [SmallFact]) -> Dossier {
  var dossier = dossier_of(
    [
      ("Ann", :purchase), ("Bea", :gift), ("Cy", :purchase), ("Hall", :loan), ("Museum", :loan),
      ("Rome", :location),
    ],
    [],
  )
  for i, small in facts {
    if objection(dossier.clips, small.fact()) is none {
      _ = dossier.add_source("S{i}", "", [small.fact()])
    }
  }

  dossier
}
