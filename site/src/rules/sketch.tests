import ./blame
import ./dossier { Dossier }
import ./helpers { dated, dossier_of }

fn sources_kept(dossier: Dossier) -> Text {
  :disputed(_, sketched) =
    blame.weigh(dossier.clips, dossier.statements()) else panic("these disagree")
  helpers.source_titles(dossier, evidence.source_ids(sketched.statements))
}

test "an old statement is kept, though two newer ones clash with it" {
  facts = [dated(1, :began, "1900"), dated(1, :began, "1910"), dated(1, :began, "1910")]
  expect sources_kept(dossier_of([("Ann", :gift)], facts)) == "S1"
}
