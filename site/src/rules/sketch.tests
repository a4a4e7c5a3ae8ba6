import ./dossier { Dossier }
import ./helpers { dated, dossier_of, lasted }

fn sources_kept(dossier: Dossier) -> Text {
  (clips, statements) = (dossier.clips, dossier.statements())
  kept = of(blame.weigh(clips, statements), clips, statements).statements
  helpers.source_titles(dossier, evidence.source_ids(kept))
}

test "an old statement is kept, though two newer ones clash with it" {
  facts = [dated(1, :began, "1900"), dated(1, :began, "1910"), dated(1, :began, "1910")]
  expect sources_kept(dossier_of([("Ann", :gift)], facts)) == "S1"
}
