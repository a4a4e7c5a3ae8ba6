import ./helpers { dated, dossier_of, worked_out }
import ./worlds { SmallId, Story }

test "deleting any clip leaves every other range at least as wide" (story: Story, id: SmallId) {
  var dossier = story.dossier()
  before = worked_out(dossier)
  kept = dossier.statements().filter(statement => not statement.fact.mentions(id))
  dossier.remove_clip(id)
  expect dossier.statements() == kept

  after = worked_out(dossier)
  for at, clip in after.clips {
    (was, now) = (before.span(clip.id - 1), after.span(at))
    expect now.start.first <= was.start.first and was.start.last <= now.start.last
    expect now.end.first <= was.end.first and was.end.last <= now.end.last
  }
}

test "deleting an owner frees the neighbors, though no fact linked them" {
  var dossier = dossier_of(
    [("Ann", :gift), ("Bea", :gift), ("Cy", :gift)],
    [dated(1, :seen, "1900"), dated(2, :seen, "1910"), dated(3, :seen, "1920")],
  )
  expect "{worked_out(dossier).span(2).start}" == "1910 to 1920"
  dossier.remove_clip(2)
  expect "{worked_out(dossier).span(1).start}" == "1900 to 1920"
}
