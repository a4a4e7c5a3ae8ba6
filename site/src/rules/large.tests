// A much exhibited painting, with 12 owners, 36 loans and 36 places.
import ./dossier { Dossier, Painting }
import ./evidence { Fact }
import ./helpers { dated }

pub fn well_travelled() -> Dossier {
  var dossier = Dossier(Painting { title: "Well travelled" })
  for number in 0..12 {
    owner = dossier.add_clip("Owner {number}", :purchase)
    for trip in 0..3 {
      year = 1650 + 30 * number + 8 * trip
      loan = dossier.add_clip("Museum {year}", :loan)
      city = dossier.add_clip("City {year}", :location)
      facts: List<Fact> = [
        dated(loan, :began, "May {year}"), dated(loan, :ended, "July {year}"),
        :linked(loan, :within, owner), :linked(loan, :within, city),
      ]
      _ = dossier.add_source("Catalogue {year}", "", facts)
    }
  }

  dossier.set_aside(dossier.add_source("Rumor", "", [dated(1, :seen, "1990")]), true)
  dossier
}
