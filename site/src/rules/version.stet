// A tab that has been busy reads the browser's storage as it was before, and can't tell. So no save
// writes over anything. Each adds a version of one painting, and removes only those that it was
// made from. If that leaves two, every tab chooses the same one, and the other counts as refused.
import json { Json }
import ./clip { Name }
import ./dossier { Dossier, Painting }

// A version lists the saves of its last hour and the one before those, so that it doesn't grow for
// ever. No tab goes on saving for that long without hearing from the others.
const memory_ms = 60 * 60 * 1000

pub type Saves = List<Int> where it.size > 0

// `saves` has the times, in milliseconds, of the latest saves that led to this version, ending with
// its own. A painting that has been deleted has no dossier.
pub data Version { painting_id: Int, saves: Saves = [0], dossier: Dossier? }

pub Version is Json {
  is_saved = true
  painting_id as "painting"
}

pub fn Version.time(self) -> Int { @saves[@saves.size - 1] }

// Gives the dossier of a version that isn't a deletion, such as any that's `current`.
pub fn Version.contents(self) -> read Dossier {
  @dossier else panic("this painting has been deleted")
}

// Adds a save, at a time that tells it from all the others of its painting.
pub fn Version.saved_at(self, now: Int, on_file: [Version]) -> Version {
  taken =
    @saves + on_file.filter(other => other.painting_id == @painting_id).flat_map(it => it.saves)
  var time = now
  while taken.has(time) { time += 1 }
  oldest = @saves.find_last_where(save => save < now - memory_ms) else 0
  Version { ..self, saves: @saves[oldest..] + [time] }
}

// A save removes just the versions that it replaces.
pub fn Version.replaces(self, other: Version) -> Bool {
  @painting_id == other.painting_id and @saves[..@saves.size - 1].has(other.time())
}

// Where two versions part, the one that was saved first stands, since the other was saved without
// knowing of it. If one has forgotten that they parted, it's because work has gone on in that one.
fn Version.prevails_over(self, other: Version) -> Bool {
  parting = @saves.last_where(time => other.saves.has(time)) else return @saves[0] > other.saves[0]
  mine = @save_after(parting) else return false
  theirs = other.save_after(parting) else return true
  mine < theirs
}

fn Version.save_after(self, time: Int) -> Int? { @saves.get(try @saves.find(time) + 1) }

// Chooses the version that stands for each painting. Of two with the same saves, it's the first.
fn standing(versions: [Version]) -> Map<Int, Version> {
  var chosen = Map<Int, Version>()
  for version in versions {
    if chosen.get(version.painting_id) is some(rival) and not version.prevails_over(rival) {
      continue
    }

    chosen[version.painting_id] = version
  }

  chosen
}

pub fn untitled() -> Dossier { Dossier(Painting { title: "Untitled painting" }) }

// Lists the version that stands for each painting that's left, oldest painting first. If they've
// all been deleted, a blank one stands in.
pub fn current(versions: [Version]) -> List<Version> {
  claim not result.is_empty()
  claim every version in result { version.dossier is not none }

  found = standing(versions)
    .values()
    .sorted_by(version => version.painting_id)
    .filter(version => version.dossier is not none)
  if not found.is_empty() { return found }
  [Version { painting_id: highest_id(versions) + 1, dossier: untitled() }]
}

pub fn highest_id(versions: [Version]) -> Int { versions.map(it => it.painting_id).max() else 0 }

// Gives the painting's title for each version that lost to another, under that version's key. It's
// no loss if both deleted the painting.
pub fn refused(on_file: Map<Text, Version>) -> Map<Text, Name> {
  chosen = standing(on_file.values())
  var titles = Map<Text, Name>()
  for key, version in on_file {
    winner = chosen.get(version.painting_id) else panic("each painting has one")
    if winner.saves == version.saves or on_file.any((_, it) => it.replaces(version)) { continue }
    titles[key] = (winner.dossier else version.dossier else continue).painting.title
  }

  titles
}
