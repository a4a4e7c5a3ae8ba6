import ./chronology { work_out }
import ./exhibitions { academy, exhibited, house }
import ./helpers { dated, sale, source_titles, worked_out }
import ./worlds { SmallFact, SmallId, Tale, world }

test "each end of a range has its grounds" {
  dossier = sale([])
  found = of(dossier.clips, dossier.statements(), 2, :began, helpers.dates("1895 to 1921"))
  expect source_titles(dossier, found.earliest) == "S1 S2 S4"
  expect source_titles(dossier, found.latest) == "S5"
}

test "every limit rests on some source" (facts: List<SmallFact>, id: SmallId) {
  dossier = world(facts)
  range = (work_out(dossier.clips, dossier.statements()) else return).span(id - 1).end
  found = of(dossier.clips, dossier.statements(), id, :ended, range)
  expect found.earliest.is_empty() != range.has_start()
  expect found.latest.is_empty() != range.has_end()
}

test "so does every limit in a dossier with temporary clips" (tale: Tale, id: SmallId) {
  dossier = tale.dossier()
  range = worked_out(dossier).span(id - 1).end
  found = of(dossier.clips, dossier.statements(), id, :ended, range)
  expect found.earliest.is_empty() != range.has_start()
  expect found.latest.is_empty() != range.has_end()
}

test "the records of a home are the grounds for a temporary clip's limits" {
  dossier = exhibited([[dated(academy, :seen, "1912")], [dated(house, :seen, "9 June 1921")]])
  span = worked_out(dossier).span(academy - 1)
  expect "{span.start} / {span.end}" == "1900 to 1912 / 1912 to 9 June 1921"
  began = of(dossier.clips, dossier.statements(), academy, :began, span.start)
  ended = of(dossier.clips, dossier.statements(), academy, :ended, span.end)
  expect (source_titles(dossier, began.earliest), source_titles(dossier, ended.latest))
    == ("S1 S3", "S3 S4")
}
