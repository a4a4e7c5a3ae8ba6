import ./helpers { dossier_of }

test "two stays in one city can be told apart" {
  dossier = dossier_of([("Paris", :location), ("Paris", :location)])
  expect sentence(dossier, :linked(1, :before, 2))
    == "The stay in Paris came before the stay in Paris (2)."
}
