import ./dossier { Dossier, Painting }
import ./evidence { Fact }
import ./helpers { dated }

// Each owner lends the painting three times, and each loan has a place and a catalogue.
fn lend(edit dossier: Dossier, owners: Int, years_each: Int, years_apart: Int) {
  for number in 0..owners {
    owner = dossier.add_clip("Owner {number}", :purchase)
    for turn in 0..3 {
      year = 1650 + years_each * number + years_apart * turn
      loan = dossier.add_clip("Museum {year}", :loan)
      city = dossier.add_clip("City {year}", :location)
      facts: List<Fact> = [
        dated(loan, :began, "May {year}"), dated(loan, :ended, "July {year}"),
        :linked(loan, :within, owner), :linked(loan, :within, city),
      ]
      _ = dossier.add_source("Catalogue {year}", "", facts)
    }
  }
}

// A much exhibited painting, with 12 owners, 36 loans and 36 places.
pub fn well_travelled() -> Dossier {
  var dossier = Dossier(Painting { title: "Well travelled" })
  lend(edit dossier, 12, 30, 8)
  dossier.set_aside(dossier.add_source("Rumor", "", [dated(1, :seen, "1990")]), true)
  dossier
}

// Its first source says when it was made, and it has seven clips for each owner.
pub fn signed(year: Str, owners: Int) -> Dossier {
  var dossier = Dossier(Painting { title: "Much lent" })
  _ = dossier.add_source("Signature", "", [:made(helpers.dates(year))])
  lend(edit dossier, owners, 12, 4)
  dossier
}

// Five owners each have a house and a town, and lend it twice out of town. With five keepers of
// whom nothing is known, that's 40 clips, of which 20 are temporary.
pub fn often_away() -> Dossier {
  var dossier = Dossier(Painting { title: "Often away" })
  for number in 0..5 {
    first = 1800 + 40 * number
    homes = [
      dossier.add_clip("Owner {number}", :purchase),
      dossier.add_clip("House {number}", :possession),
      dossier.add_clip("Town {number}", :location),
    ]
    _ = dossier.add_clip("Store {number}", :storage)
    for year in first..first + 40 by 5 {
      _ = dossier.add_source("Inventory {year}", "", homes.map(id => dated(id, :seen, "{year}")))
    }

    for year in [first + 12, first + 27] {
      loan = dossier.add_clip("Museum {year}", :loan, is_temporary: true)
      city = dossier.add_clip("City {year}", :location, is_temporary: true)
      facts: List<Fact> = [
        dated(loan, :seen, "May {year}"),
        :linked(city, :began_with, loan),
        :linked(city, :ended_with, loan),
      ]
      _ = dossier.add_source("Catalogue {year}", "", facts)
    }
  }

  dossier
}
