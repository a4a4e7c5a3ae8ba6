import ./drafts { drafted, keepers_part }
import ./evidence { Fact, LinkVerb }
import ./exhibitions { academy, exhibited, house }
import ./helpers { dated, dossier_of }
import ./note_checks { check_notes, refiled }
import ./sample
import ./worlds { Lineage, SmallCount, Story, Tale }

test "owners, gaps and loans each cite what their dates rest on" {
  dossier = dossier_of(
    [("Ann", :purchase), ("Bea", :purchase), ("Academy", :loan)],
    [
      dated(1, :seen, "1920"), dated(2, :seen, "1950"), :linked(3, :within, 1),
      dated(3, :seen, "1931"), dated(2, :seen, "1960"),
    ],
  )
  expect drafted(dossier)[2..9] == [
    "[Gap: no earlier owner is established. Others may have owned it up to 1920.] [1]",
    "Ann, purchased by 1920; until sometime between 1931 and 1950. [1, 2, 3, 4]",
    "[Gap: no direct transfer from Ann to Bea is documented. Others may have owned it between 1931 and 1950. This overlaps 1933–1945.] [2, 3, 4]",
    "Bea, purchased between 1931 and 1950; until at least 1960. [2, 3, 4, 5]",
    "[No later owner is established. Others may have owned it from 1960 on.] [5]",
    "Loans and other custody",
    "Academy, borrowed by 1931; until sometime between 1931 and 1950; lent by Ann. [2, 3, 4]",
  ]
}

test "an exhibition cites the records at home that limit it" {
  recorded: List<Fact> = [dated(academy, :seen, "1912")]
  expect keepers_part(exhibited([recorded]))[1]
    == "Academy, borrowed between 1900 and 1912; until sometime between 1912 and 1930. [1, 2, 3]"
  expect keepers_part(exhibited([recorded, [dated(house, :seen, "9 June 1921")]]))[1]
    == "Academy, borrowed between 1900 and 1912; until sometime between 1912 and 9 June 1921. [1, 3, 4]"
}

test "a line's sources bear it out alone, and none that was added can be spared" (
  story: Story,
  per_source: SmallCount,
) {
  check_notes(refiled(story.dossier(), per_source))
}

test "so do those in a longer line of owners" (lineage: Lineage, per_source: SmallCount) {
  check_notes(refiled(lineage.dossier(), per_source))
}

test "so do those of temporary clips, which rest on records at home" (
  tale: Tale,
  per_source: SmallCount,
) {
  check_notes(refiled(tale.dossier(), per_source))
}

test "so do the example's, whichever source is switched off" {
  var dossier = sample.ferry()
  dossier.set_aside(dossier.sources[each(0..11)].id, true)
  check_notes(dossier)
}

test "so do those in a long chain that's dated only at its ends, where each line needs many" {
  var dossier = dossier_of([])
  for number in 1..=16 { _ = dossier.add_clip("Owner {number}", :purchase) }
  verb = each(LinkVerb.passed_to, LinkVerb.before)
  for id in 1..16 {
    _ = dossier.add_source("Deed", "", [:linked(id, verb, id + 1)])
  }

  _ = dossier.add_source("Inventory", "", [dated(1, :began, "1600")])
  _ = dossier.add_source("Sale", "", [dated(16, :began, "2000")])
  check_notes(dossier)
}
