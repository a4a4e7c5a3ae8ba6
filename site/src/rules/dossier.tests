import ./helpers { dated, dossier_of }

fn lent() -> Dossier {
  dossier_of(
    [("Ann", :purchase), ("Museum", :loan)],
    [dated(1, :began, "May 1900"), :linked(2, :within, 1)],
  )
}

test "an owner can't hand over to a borrower, and a loan can't be edited into a purchase" {
  var dossier = lent()
  expect dossier.add_source("Label", "", [:linked(1, :passed_to, 2)]) fails Refusal.across_tracks
  expect dossier.replace_clip(Clip {
    id: 2,
    name: "Museum",
    kind: :purchase,
  }) fails Refusal.changed_track

  expect dossier == lent()
}

test "a fact that makes no sense is refused" {
  clips = lent().clips
  expect objection(clips, dated(9, :seen, "1900")) == :missing_clip
  expect objection(clips, :began_with_making(9)) == :missing_clip
  expect objection(clips, :linked(1, :before, 1)) == :same_clip
  expect objection(clips, dated(1, :throughout, "by 1900")) == :open_period
}

test "removing a clip takes its facts, and leaves their sources" {
  var dossier = lent()
  dossier.remove_clip(2)
  expect dossier.clips.map(clip => clip.id) == [1]
  expect dossier.sources.map(source => source.facts.size) == [1, 0]
}

test "a source that's set aside states nothing" {
  var dossier = lent()
  dossier.set_aside(3, true)
  expect dossier.statements() == [Statement { source: 4, fact: :linked(2, :within, 1) }]
}

test "a saved dossier reads back, unless it has been changed to break a rule" {
  saved = json.encode(lent())
  expect saved.contains("May 1900")
  expect json.try_decode<Dossier>(saved) == lent()
  expect json.try_decode<Dossier>(saved.replace("within", "passed_to")) is none
  expect json.try_decode<Dossier>(saved.replace(`"id":4`, `"id":3`)) is none
}

test "a file can't say that a clip lasted throughout a rough date" {
  saved = json.encode(dossier_of([("Ann", :gift)], [dated(1, :throughout, "1938")]))
  expect json.try_decode<Dossier>(saved) is not none
  expect json.try_decode<Dossier>(saved.replace("1938", "c. 1938")) is none
}

test "the temporary mark is saved with its clip, and a file can't give it to an owner" {
  var dossier = lent()
  helpers.mark_temporary(edit dossier, 2)
  saved = json.encode(dossier)
  expect json.try_decode<Dossier>(saved) == dossier and dossier != lent()
  expect json.try_decode<Dossier>(saved.replace(`"loan"`, `"storage"`)) is not none
  expect json.try_decode<Dossier>(saved.replace(`"loan"`, `"purchase"`)) is none
}

test "a file from before there were temporary clips opens with none" {
  saved =
    `{"painting":{"title":"Study"},"clips":[{"id":1,"name":"Hall","kind":"loan"}],"next_id":2}`
  expect json.try_decode<Dossier>(saved) == dossier_of([("Hall", :loan)])
}
