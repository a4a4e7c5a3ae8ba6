import ./dossier { Dossier }
import ./exhibitions { academy, exhibited, house, louvre, summer_show }
import ./helpers { dated, day, dossier_of, lasted, worked_out }
import ./holders { Standing, standing }

fn house_on(dossier: Dossier, typed: Str) -> Standing {
  standing(worked_out(dossier), house - 1, day(typed))
}

test "a home is certain on the day of its record, though a temporary clip may be on either side" {
  dossier = exhibited([[dated(house, :seen, "9 June 1921")]])
  expect house_on(dossier, "9 June 1921") == :certain
  expect house_on(dossier, each("8 June 1921", "10 June 1921")) == :possible
}

test "temporary clips that meet on one day may be a tour, unless something came between them" {
  sources = [summer_show, lasted(louvre, "27 July 1912", "1913")]
  expect house_on(exhibited(sources), "27 July 1912") == :possible
  var dossier = exhibited(sources)
  lorry = dossier.add_clip("Lorry", :location)
  _ = dossier.add_source("Waybill", "", [
    :linked(academy, :before, lorry),
    :linked(lorry, :before, louvre),
  ])
  expect house_on(dossier, "27 July 1912") == :certain
}

test "a record rules out one temporary clip across its day, and not a tour that changes hands then" {
  record: List<Fact> = [dated(house, :seen, "27 July 1912")]
  tour: List<Fact> = [:linked(academy, :passed_to, louvre), dated(louvre, :ended, "1913")]
  expect house_on(exhibited([summer_show, record, tour]), "27 July 1912") == :ruled_out
}
