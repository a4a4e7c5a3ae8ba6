import json
import ./helpers { dated, dossier_of }
import ./worlds { Story }

fn without_row(take dossier: Dossier, row: Size) -> Dossier {
  source = dossier.sources.last() else panic("there's a source")
  var entry = SourceEntry.of(source)
  entry.remove_row(row)
  entry.save(edit dossier, source, source.title)
  dossier
}

test "removing a row removes just that fact" (story: Story) {
  var dossier = story.dossier()
  facts = dossier.statements().map(statement => statement.fact)
  _ = dossier.add_source("Monograph", "", facts)
  for row in 0..facts.size {
    expect without_row(dossier, row).sources.last()?.facts == facts[..row] + facts[row + 1..]
  }
}

test "a row that has been changed is read again" {
  var dossier = dossier_of([("Ann", :gift)], [dated(1, :seen, "1900")])
  source = dossier.sources[0]
  var entry = SourceEntry.of(source)
  entry.rows[0].dates = "1910"
  entry.save(edit dossier, source, source.title)
  expect dossier.sources[0].facts == [dated(1, :seen, "1910")]
}

test "removing a row doesn't turn a fact about a file's clip 0 into the date of making" {
  file = json.encode(dossier_of([("Ann", :gift)])).replace(`"id":1`, `"id":0`)
  var dossier = json.decode<Dossier>(file)
  _ = dossier.add_source("Will", "", [dated(0, :seen, "1900"), dated(0, :seen, "1910")])
  expect without_row(dossier, 0).sources[0].facts == [dated(0, :seen, "1910")]
}
