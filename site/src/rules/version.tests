import ./helpers { dossier_of }

type Count = Int where 0 <= it <= 150

// The artist's name says who saved a version.
fn by(tab: Str, base: Version, now: Int) -> Version {
  var dossier = dossier_of([])
  dossier.painting.artist = tab
  Version { ..base, dossier }.saved_at(now, [])
}

// Saves after each of these pauses, which are in minutes.
fn work_on(edit version: Version, tab: Str, pauses: [Count], edit now: Int) {
  for pause in pauses {
    now += pause * 60_000 + 1
    version = by(tab, version, now)
  }
}

fn filed(versions: [Version]) -> Map<Text, Version> {
  Map.of(versions, version => ("{version.time()}", version))
}

// Neither tab hears of the other. The first takes up to hours between saves, and the second makes
// its own in one burst, as when a held key is caught up with.
test "the tab that changed a painting first keeps it, however the two go on" (
  before: List<Count>,
  meanwhile: List<Count>,
  burst: Count,
  afterward: List<Count>,
) {
  var now = 0, first = Version { painting_id: 1, dossier: untitled() }
  work_on(edit first, "Earlier", before, edit now)
  var second = copy first
  work_on(edit first, "First", [0] + meanwhile, edit now)
  work_on(edit second, "Second", List.filled(burst + 1, Count(0)), edit now)
  work_on(edit first, "First", afterward, edit now)
  for versions in [[first, second], [second, first]] {
    expect current(versions).map(it => it.contents().painting.artist) == ["First"]
    expect refused(filed(versions)).keys() == ["{second.time()}"]
  }

  expect not second.replaces(first)
}

test "a version doesn't grow with every save" {
  var now = 0, version = Version { painting_id: 1, dossier: untitled() }
  work_on(edit version, "One", List.filled(1000, Count(10)), edit now)
  expect version.saves.size == 7
}

test "a version that's still on file beside its successor isn't refused" {
  earlier = by("One", Version { painting_id: 1, dossier: none }, 1000)
  later = by("Other", earlier, each(999, 1000, 1001))
  expect later.replaces(earlier) and not later.replaces(Version { ..earlier, painting_id: 2 })
  for versions in [[earlier, later], [later, earlier]] {
    expect current(versions).map(it => it.saves) == [later.saves]
    expect refused(filed(versions)).is_empty()
  }
}
