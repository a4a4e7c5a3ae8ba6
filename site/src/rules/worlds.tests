// Generates small dossiers, in which facts often bear on each other.
import ./chronology { work_out }
import ./clip { Kind, Track }
import ./dossier { Dossier, objection }
import ./evidence { DateVerb, Fact, LinkVerb }
import ./helpers { dossier_of }
import ./period { Day, Period }

pub type SmallId = Int where 1 <= it <= 6
pub type SmallCount = Int where 1 <= it <= 3
pub type SmallDay = Int where 1 <= it <= 9

pub type SmallFact =
  | dated(SmallId, DateVerb, SmallDay, SmallDay)
  | linked(SmallId, LinkVerb, SmallId)

// A clip can't be linked to itself, so that draw links it to the making. A case of its own would
// come up so often that most dossiers had two first owners.
pub fn SmallFact.fact(self) -> Fact {
  match self {
    :dated(clip, verb, a, b) => :dated(clip, verb, Period { first: min(a, b), last: max(a, b) })
    :linked(clip, _, other) if clip == other => :began_with_making(clip)
    :linked(clip, verb, other) => :linked(clip, verb, other)
  }
}

// Clips 1 to 3 are owners, 4 and 5 are loans, and 6 is a place.
pub fn world(facts: [SmallFact]) -> Dossier {
  var dossier = dossier_of([
    ("Ann", :purchase), ("Bea", :gift), ("Cy", :purchase), ("Hall", :loan), ("Museum", :loan),
    ("Rome", :location),
  ])
  for i, small in facts {
    if objection(dossier.clips, small.fact()) is none {
      _ = dossier.add_source("S{i}", "", [small.fact()])
    }
  }

  dossier
}

// A story's nine days lie around 1933–1945, and some are right on its edges.
pub const story_days: List<Day> = [
  "1 Jan 1925", "31 Dec 1925", "31 Dec 1932", "1 Jan 1933", "12 March 1938", "31 Dec 1945",
  "1 Jan 1946", "1 May 1948", "31 May 1948",
].map(typed => helpers.day(typed))

pub const owner_names: List<Text> = ["Ann", "Bea", "Cy"]
pub const keeper_names: List<Text> = ["Hall", "Museum"]

// A story has the same six clips as a world, but its owners and keepers are of any kind, and it may
// say when the painting was made. With `temporary`, its keepers and its place may be temporary.
pub data Story {
  owners: [u8; 3],
  keepers: [u8; 2],
  temporary: [Bool; 3]?,
  made: (SmallDay, SmallDay)?,
  facts: List<SmallFact>,
}

fn kind_on(track: Track, choice: u8) -> Kind { track.kinds()[choice % track.kinds().size] }

pub fn Story.dossier(self) -> Dossier {
  var dossier = dossier_of([])
  for i, name in owner_names { _ = dossier.add_clip(name, kind_on(:ownership, @owners[i])) }
  for i, name in keeper_names { _ = dossier.add_clip(name, kind_on(:custody, @keepers[i])) }
  _ = dossier.add_clip("Rome", :location)
  for i, is_temporary in @temporary else [false; 3] {
    if is_temporary { helpers.mark_temporary(edit dossier, i + 4) }
  }

  if @made is some((a, b)) { add_if_it_agrees(edit dossier, :made(story_period(a, b))) }
  for small in @facts { add_if_it_agrees(edit dossier, small.story_fact()) }
  dossier
}

pub fn SmallFact.story_fact(self) -> Fact {
  if self is :dated(clip, verb, a, b) { :dated(clip, verb, story_period(a, b)) } else { @fact() }
}

fn story_period(a: SmallDay, b: SmallDay) -> Period {
  Period { first: story_days[min(a, b) - 1], last: story_days[max(a, b) - 1] }
}

// Most long lists of facts contradict themselves, which would leave a test nothing to look at.
pub fn add_if_it_agrees(edit dossier: Dossier, fact: Fact) {
  id = dossier.add_source("S{dossier.sources.size + 1}", "", [fact]) catch _ { return }
  if work_out(dossier.clips, dossier.statements()) is none { dossier.remove_source(id) }
}

// Settles the order of each pair of clips, by facts that a source could give. A pair goes as it's
// listed, unless the evidence has it the other way round.
pub fn in_one_order(take dossier: Dossier, pairs: [(Int, Int)]) -> Dossier {
  for (a, b) in pairs {
    add_if_it_agrees(edit dossier, :linked(a, :before, b))
    add_if_it_agrees(edit dossier, :linked(b, :before, a))
  }

  dossier
}

pub type TemporaryId = Int where 3 <= it <= 5

// The other cases make records at home, dated spells and tours come up more often.
pub type Episode =
  | other(SmallFact)
  | at_home(SmallDay)
  | lasted(TemporaryId, SmallDay, SmallDay)
  | tour(TemporaryId, TemporaryId)

// A tale has six clips too: two keepers at home, three temporary keepers of any kind, and a place
// that may be temporary. Its days are nine in a row.
pub data Tale { kinds: [u8; 3], is_place_temporary: Bool, episodes: List<Episode> }

pub fn Tale.dossier(self) -> Dossier {
  var dossier = dossier_of([("House", :possession), ("Store", :storage)])
  for i, kind in @kinds {
    _ = dossier.add_clip("Keeper {i + 3}", kind_on(:custody, kind), is_temporary: true)
  }

  _ = dossier.add_clip("Rome", :location, is_temporary: @is_place_temporary)
  for episode in @episodes {
    facts: List<SmallFact> = match episode {
      :other(small) => [small]
      :at_home(day) => [:dated(1, :seen, day, day)]
      :lasted(id, a, b) => [:dated(id, :began, a, a), :dated(id, :ended, b, b)]
      :tour(a, b) => [:linked(a, :passed_to, b)]
    }

    for small in facts { add_if_it_agrees(edit dossier, small.fact()) }
  }

  dossier
}

// A lineage has three families of owners, and nothing links one family to another. In a family,
// each owner comes before the next, and the first and the last may be recorded, on a day or more
// loosely.
pub data Family { size: SmallCount, is_direct: Bool, is_loose: Bool, seen: (SmallDay, SmallDay)? }
pub data Lineage { families: [Family; 3] }

pub fn Lineage.dossier(self) -> Dossier {
  var dossier = dossier_of([])
  for family in @families {
    var owners = List<Int>()
    for _ in 0..family.size {
      owners.push(dossier.add_clip("Owner {dossier.clips.size + 1}", :gift))
    }

    verb: LinkVerb = if family.is_direct { :passed_to } else { :before }
    for i in 1..family.size {
      add_if_it_agrees(edit dossier, :linked(owners[i - 1], verb, owners[i]))
    }

    (a, b) = family.seen else continue
    for (owner, day) in [(owners[0], min(a, b)), (owners[family.size - 1], max(a, b))] {
      until = if family.is_loose { min(day + 1, 9) } else { day }
      add_if_it_agrees(edit dossier, :dated(owner, :seen, story_period(day, until)))
    }
  }

  dossier
}
