// Dossiers in which the painting goes away and comes home, for other tests to share.
import ./clip { Kind }
import ./dossier { Dossier }
import ./evidence { Fact }
import ./helpers { dated, dossier_of, lasted }

pub const house = 1
pub const academy = 2
pub const louvre = 3
pub const summer_show = lasted(academy, "4 May 1912", "27 July 1912")

// Sources 1 and 2 record the House in 1900 and 1930. There's a Louvre only if a source mentions it.
pub fn exhibited(sources: [List<Fact>]) -> Dossier {
  var temporary: List<(Str, Kind)> = [("Academy", :loan)]
  if sources.any(facts => facts.any(fact => fact.mentions(louvre))) {
    temporary.push(("Louvre", :loan))
  }

  records: List<List<Fact>> = [[dated(house, :seen, "1900")], [dated(house, :seen, "1930")]]
  dossier_of([("House", :possession)], temporary: temporary, sources: records + sources)
}

pub fn toured() -> Dossier {
  exhibited([
    summer_show,
    [:linked(academy, :passed_to, louvre), dated(louvre, :ended, "30 September 1912")],
  ])
}

pub fn lent_on() -> Dossier {
  dossier_of([("Museum", :loan)], temporary: [("Tate", :loan)], sources: [
    lasted(1, "1950", "1990"), lasted(2, "1970", "1970"),
  ])
}
