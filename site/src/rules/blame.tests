import ./clip { Kind }
import ./dossier { Dossier }
import ./evidence { Fact }
import ./exhibitions { academy, exhibited, house, louvre, summer_show }
import ./helpers { dated, dossier_of, lasted, sale, source_titles }
import ./large
import ./worlds { SmallFact, Story, Tale, world }

fn blamed(dossier: Dossier) -> List<Text> {
  :disputed(contradictions, _) = weigh(dossier.clips, dossier.statements()) else return []
  contradictions.map(named => source_titles(dossier, source_ids(named)))
}

test "a contradiction names every source along the chain, and no bystander" {
  expect blamed(sale([])).is_empty()
  expect blamed(sale([dated(2, :began, "1890")])) == ["S1 S2 S4 S6"]
}

test "separate contradictions are each named" {
  expect blamed(sale([dated(1, :began, "1882"), dated(2, :began, "1925")])).sorted()
    == ["S3 S6", "S5 S7"]
}

test "no statement of a contradiction can be spared" (facts: List<SmallFact>) {
  dossier = world(facts)
  named = contradiction(dossier.clips, dossier.statements()) else return
  for spared in named {
    expect work_out(dossier.clips, named.filter(other => other != spared)) is not none
  }
}

test "contradictions with the same sources become one dispute, and others stay apart" {
  [a, b, c, d] = [(1, "1900"), (2, "1910"), (2, "1920"), (3, "1930")].map(
    ((source, year)) => Statement { source, fact: dated(1, :began, year) }
  ) else panic("there are four")
  expect merged([[a, b], [a, d], [a, c]]) == [[a, b, c], [a, d]]
}

// Each of two owners lent it in each of two cities, so the painting must have come back to one of
// the four. No two clips disagree by themselves, and it takes trying each order to see it.
fn lent_in_both_cities() -> Dossier {
  dossier_of(
    [
      ("Ann", :gift), ("Bea", :gift), ("Paris", :location), ("London", :location), ("Salon", :loan),
      ("Academy", :loan), ("Louvre", :loan), ("Tate", :loan),
    ],
    [
      :linked(5, :within, 1), :linked(5, :within, 3), :linked(6, :within, 1),
      :linked(6, :within, 4), :linked(7, :within, 2), :linked(7, :within, 3),
      :linked(8, :within, 2), :linked(8, :within, 4), :made(helpers.dates("1870")),
    ],
  )
}

test "a contradiction is named even if it shows only once every order has been tried" {
  expect blamed(lent_in_both_cities()) == ["S1 S2 S3 S4 S5 S6 S7 S8"]
  var dossier = lent_in_both_cities()
  dossier.remove_source(dossier.sources[each(0..8)].id)
  expect blamed(dossier).is_empty()
}

test "clips that have nothing to do with a contradiction don't hold up the search for it" {
  var crowded = lent_in_both_cities()
  for i in 0..60 {
    _ = crowded.add_clip("Clip {i}", [Kind.gift, :loan, :location][i % 3])
  }

  clips: List<Clip> = if each(true, false) { crowded.clips.reversed() } else { crowded.clips }
  expect contradiction(clips, crowded.statements()) == crowded.statements()[..8].list()
}

test "a date that reaches the making through links is blamed with all of them" {
  dossier = dossier_of(
    [("Paris", :location), ("Lady Ashe", :purchase)],
    [
      :began_with_making(1), :linked(2, :began_with, 1), dated(2, :began, "1902"),
      :made(helpers.dates("1899")),
    ],
  )
  expect blamed(dossier) == ["S1 S2 S3 S4"]
}

test "two owners can't both have begun with the making, though an owner and a keeper can" {
  facts: List<Fact> = [:began_with_making(1), :began_with_making(2)]
  expect blamed(dossier_of([("Ann", :artist), ("Bea", :purchase)], facts)) == ["S1 S2"]
  expect blamed(dossier_of([("Ann", :artist), ("Studio", :possession)], facts)).is_empty()
}

fn disputes(dossier: Dossier) -> List<Text> {
  :disputed(contradictions, _) = weigh(dossier.clips, dossier.statements()) else return []
  merged(contradictions).map(named => source_titles(dossier, source_ids(named)))
}

test "a loan in a household's time is a contradiction, unless it's temporary" {
  var dossier = exhibited([summer_show])
  expect disputes(dossier).is_empty()
  dossier.replace_clip(Clip { ..dossier.clips[academy - 1], is_temporary: false })
  expect disputes(dossier) == ["S1 S2 S3"]
}

test "two temporary clips can overlap only on different tracks" {
  expect disputes(exhibited([summer_show, [dated(louvre, :began, "1 July 1912")]])) == ["S3 S4"]
  sources = [lasted(1, "1910", "1920"), lasted(2, "1915", "1925")]
  expect disputes(
    dossier_of([], temporary: [("Rome", :location), ("Bonn", :location)], sources: sources)
  ) == ["S1 S2"]
  expect disputes(
    dossier_of([], temporary: [("Rome", :location), ("Hall", :loan)], sources: sources)
  ).is_empty()
}

test "a home can't be recorded on a day that one temporary clip spans, though its spell includes it" {
  expect disputes(exhibited([summer_show, [dated(house, :seen, "1 June 1912")]])) == ["S3 S4"]
  fact = each(
    dated(house, :seen, "1912"),
    dated(house, :throughout, "1912"),
    dated(house, :throughout, "1 June 1912"),
    dated(house, :seen, "4 May 1912"),
    dated(house, :seen, "27 July 1912"),
  )
  expect disputes(exhibited([summer_show, [fact]])).is_empty()
}

test "only a home's record limits temporary clips, and only those on its own track" {
  sources: List<List<Fact>> = [lasted(2, "1910", "1920"), [dated(each(1, 2), :seen, "1915")]]
  expect disputes(dossier_of([("Kent", :location)], temporary: [("Hall", :loan)], sources: sources))
    .is_empty()
}

test "with temporary clips too, no statement of a contradiction can be spared" (
  tale: Tale,
  last: SmallFact,
) {
  dossier = tale.dossier()
  (clips, statements) = (dossier.clips, dossier.statements())
  named =
    contradiction(clips, statements + [Statement { source: 0, fact: last.fact() }]) else return
  for spared in named {
    expect work_out(clips, named.filter(other => other != spared)) is not none
  }
}

test "a mistyped making in the first of many sources is named twice at most, beside another mistake" {
  set_time_limit(120s)
  var dossier = large.signed("1949", 28)
  zed = dossier.add_clip("Zed", :purchase)
  _ = dossier.add_source("Deed", "", [dated(zed, :began, "2000")])
  _ = dossier.add_source("Letter", "", [dated(zed, :began, "2010")])
  found = disputes(dossier)
  signed = found.count(named => named.starts_with("Signature "))
  expect 1 <= signed <= 2 and found.size == signed + 1 and found.has("Deed Letter")
  expect disputes(large.signed("1649", 28)).is_empty()
}

// The story's own sources agree. Each slip is a source of its own, filed anywhere among them.
test "no slip is named more than twice, and one that has nothing to do with another is shown" (
  story: Story,
  slip: SmallFact,
  places: [u8; 3],
) {
  var dossier = story.dossier()
  zed = dossier.add_clip("Zed", :seizure, is_temporary: true)
  facts = [slip.story_fact(), dated(zed, :began, "2000"), dated(zed, :began, "2010")]
  var statements = dossier.statements()
  for i, fact in facts {
    statements.insert(places[i] % (statements.size + 1), Statement { source: -1 - i, fact })
  }

  :disputed(contradictions, _) = weigh(dossier.clips, statements) else panic("Zed's dates disagree")
  expect contradictions.any(named => source_ids(named).sorted() == [-3, -2])
  for statement in statements {
    expect contradictions.count(named => named.has(statement)) <= 2
  }
}
