import ./clip { Kind }
import ./drafts { drafted, keepers_part, owners_part }
import ./exhibitions { exhibited, lent_on, summer_show, toured }
import ./helpers { dated, dossier_of, lasted, worked_out }
import ./limits { start }
import ./sample
import ./worlds { Story, Tale, add_if_it_agrees, owner_names }

test "the sample's provenance states its gap, and keeps borrowers apart from owners" {
  expect drafted(sample.ferry())[3..20] == [
    "Provenance",
    "Hélène Marchais, the artist, first owned on 3 October 1874. [1]",
    "Sir Edmund Harcourt, purchased from the above on 12 March 1881. [1, 2, 3]",
    "Clara Lindauer, purchased from the above between 27 July 1895 and 9 June 1921. [2, 3, 4, 5]",
    "Ernst Lindauer, inherited from the above on 17 February 1926; until sometime between 2 October 1936 and April 1951. [5, 6, 7]",
    "[Gap: no direct transfer from Ernst Lindauer to Walter Amsler is documented. Others may have owned it between 2 October 1936 and April 1951. This overlaps 1933–1945.] [6, 7]",
    "Walter Amsler, acquired between 2 October 1936 and April 1951. [6, 7, 8]",
    "Whitlock family, purchased from the above on 21 November 1968; until at least 2026. [8, 9]",
    "[No later owner is established. Others may have owned it from 2026 on.] [9]",
    "Loans and other custody",
    "Northgate Gallery, London, borrowed on 4 May 1895; until 27 July 1895; lent by Sir Edmund Harcourt. [2]",
    "Spedition Kranz, taken into storage on 2 October 1936; until sometime between 2 October 1936 and April 1951. [6, 7]",
    "Kunsthalle Seefeld, Zürich, borrowed in April 1951; until 1962; lent by Walter Amsler. [7]",
    "Exhibited",
    "Lake Museum, Chicago, borrowed on 17 September 1994; until 23 April 1995; lent by Whitlock family. [8, 9, 10]",
    "Sources",
    "[1] The artist's account book",
  ]
}

test "a source that has no facts or is switched off isn't listed, and keeps its number" {
  var dossier = dossier_of([("Ann", :purchase)], sources: [
    [dated(1, :began, "1900")],
    [],
    [dated(1, :seen, "1905")],
    [dated(1, :ended, "1910")],
  ])
  dossier.set_aside(dossier.sources[2].id, true)
  lines = drafted(dossier)
  expect lines.has("Ann, purchased in 1900; until 1910. [1, 4]")
  expect lines[lines.size - 3..] == ["Sources", "[1] S1", "[4] S4"]
}

// The owners, and their order.

test "an owner who can't be placed isn't given a place" {
  expect drafted(dossier_of([("Vague", :gift), ("Ann", :purchase)], [dated(2, :seen, "1950")])) == [
    "Study",
    "Provenance",
    "[Gap: no earlier owner is established. Others may have owned it up to 1950. This overlaps 1933–1945.] [1]",
    "Ann, purchased by 1950; until at least 1950. [1]",
    "[No later owner is established. Others may have owned it from 1950 on.] [1]",
    "Other owners, whose place in the order isn't known",
    "Vague, received as a gift at an unknown date.",
    "Sources",
    "[1] S1",
  ]
}

test "undated owners don't push a documented sale across the war out of the history" {
  dossier = dossier_of(
    [("Ann", :gift), ("Bea", :purchase), ("Cy", :gift), ("Di", :gift), ("Ed", :gift)],
    [
      :made(helpers.dates("1900")), dated(1, :seen, "1930"), :linked(1, :passed_to, 2),
      dated(2, :seen, "1950"), :linked(3, :before, 4), :linked(4, :before, 5),
    ],
  )
  expect drafted(dossier)[1..7] == [
    "Provenance",
    "[Gap: no earlier owner is established. Others may have owned it between 1900 and 1930.] [1, 2]",
    "Ann, received as a gift between 1900 and 1930. [1, 2, 3]",
    "Bea, purchased from the above between 1930 and 1950; until at least 1950. [2, 3, 4]",
    "[No later owner is established. Others may have owned it from 1950 on.] [4]",
    "Other owners, whose place in the order isn't known",
  ]
}

// The lines under "Other owners".
fn listed_apart(dossier: Dossier) -> List<Text> {
  lines = owners_part(dossier)
  lines[(lines.find(other_owners_heading) else panic("no owner is listed apart")) + 1..]
}

test "a sale between owners who are listed apart is stated, and rests on no other source" {
  var dossier = dossier_of(
    [
      ("Ben", :purchase), ("Ann", :purchase), ("Cy", :purchase), ("Di", :purchase),
      ("Ed", :purchase),
    ],
    sources: [
      [:linked(2, :passed_to, 1), dated(1, :began, "1938")],
      [:linked(3, :before, 4), :linked(4, :before, 5)],
    ],
  )
  sale: List<Text> = ["Ann, purchased by 1938. [1]", "Ben, purchased from the above in 1938. [1]"]
  expect listed_apart(dossier) == sale
  expect draft(dossier, worked_out(dossier))[0].lines.filter_map(line => line.clip) == [2, 3, 4]
  dossier.set_aside(dossier.sources[1].id, true)
  expect drafted(dossier).has(sale[1])
}

test "a run of owners who are listed apart stands where its first owner was laid" {
  dossier = dossier_of(
    ["Cy", "Vague", "Ann", "Loose", "Ben", "Known"].map(name => (name[..], Kind.gift)),
    sources: [[:linked(3, :passed_to, 5), :linked(5, :passed_to, 1)], lasted(6, "1900", "1950")],
  )
  expect listed_apart(dossier) == [
    "Vague, received as a gift at an unknown date.",
    "Ann, received as a gift at an unknown date. [1]",
    "Ben, received as a gift from the above at an unknown date. [1]",
    "Cy, received as a gift from the above at an unknown date. [1]",
    "Loose, received as a gift at an unknown date.",
  ]
}

test "loans with no link to another track change no word about the owners" (story: Story) {
  // The making is a link between tracks too. search.tests has what loans can do through it.
  facts = story.facts.filter(small => small.fact() is not :began_with_making(_))
  unlent = facts.filter(small => [4, 5].all(id => not small.fact().mentions(id)))
  var lent = Story { ..story, facts: unlent }.dossier()
  var never_lent = copy lent
  for id in [4, 5] {
    lent.replace_clip(Clip { ..lent.clips[id - 1], kind: :loan })
    never_lent.remove_clip(id)
  }

  for small in facts {
    if [1, 2, 3, 6].all(id => not small.fact().mentions(id)) {
      add_if_it_agrees(edit lent, small.story_fact())
    }
  }

  expect owners_part(lent) == owners_part(never_lent)
}

test "whatever links keepers to owners, each owner is listed once, and no keeper among them" (
  story: Story,
) {
  dossier = story.dossier()
  above = owners_part(dossier)
  below = drafted(dossier)[2 + above.size..]
  for name in owner_names {
    expect above.count(line => line.starts_with("{name}, ")) == 1
    for line in below {
      is_loan = line.contains(", borrowed ")
      expect not (if is_loan { line.replace("; lent by {name}.", "") } else { line }).contains(name)
    }
  }

  for keeper in dossier.clips[3..5] {
    expect not above.any(line => line.contains(keeper.name))
    expect below.count(line => line.contains(keeper.name)) == Int(keeper.kind != :possession)
    expect below.any(line => line.replace(", Rome,", ",").starts_with("{keeper.name}, borrowed "))
      == (keeper.kind == :loan)
  }
}

// The keepers, and their order.

test "a temporary loan is listed as an exhibition" {
  expect keepers_part(exhibited([summer_show]))
    == ["Exhibited", "Academy, borrowed on 4 May 1912; until 27 July 1912. [3]"]
  expect keepers_part(toured()) == [
    "Exhibited",
    "Academy, borrowed on 4 May 1912; until 27 July 1912. [3, 4]",
    "Louvre, borrowed on 27 July 1912; until 30 September 1912. [3, 4]",
  ]
  expect keepers_part(lent_on()) == [
    "Loans and other custody",
    "Museum, borrowed in 1950; until 1990. [1]",
    "Exhibited",
    "Tate, borrowed in 1970; until 1970. [2]",
  ]
}

test "other temporary keepers end the list of custody, in order and without plain possession" {
  dossier = dossier_of(
    [("Bank", :storage)],
    temporary: [("Dealer", :consignment), ("Cousin", :possession), ("Police", :seizure)],
    sources: [lasted(1, "1950", "1960"), lasted(2, "1930", "1931"), lasted(4, "1920", "1921")],
  )
  expect keepers_part(dossier).map(line => "{line.cut(',').0}")
    == ["Loans and other custody", "Bank", "Police", "Dealer"]
}

test "two exhibitions of one year both come before a later one, though their own order is open" {
  dossier = dossier_of(
    [],
    temporary: [("Undated", :loan), ("Tate", :loan), ("Academy", :loan), ("Salon", :loan)],
    sources: [lasted(2, "1920", "1920"), lasted(3, "1912", "1912"), lasted(4, "1912", "1912")],
  )
  expect keepers_part(dossier).map(line => "{line.cut(',').0}")
    == ["Exhibited", "Academy", "Salon", "Tate", "Undated"]
}

test "no temporary keeper is printed above one that's known to come before it" (tale: Tale) {
  dossier = tale.dossier()
  found = worked_out(dossier)
  for section in draft(dossier, found) {
    temporary =
      section.lines.filter_map(line => line.clip).filter(at => dossier.clips[at].is_temporary)
    for i, at in temporary {
      expect not temporary[..i].any(above => found.comes_before(at, above))
    }
  }
}

fn keepers_in(dossier: Dossier) -> List<Text> {
  keepers_part(dossier)[1..].map(line => "{line.cut(',').0}")
}

test "two loans of one year both come before later ones, in the order laid unless one is known" {
  var dossier = dossier_of(
    [("Salon", :loan), ("Academy", :loan), ("Tate", :loan), ("Louvre", :loan)],
    sources: [(1, "1895"), (2, "1895"), (3, "1930"), (4, "1951")].map(
      ((id, year)) => lasted(id, year, year)
    ),
  )
  expect keepers_in(dossier) == ["Salon", "Academy", "Tate", "Louvre"]
  _ = dossier.add_source("S5", "", [:linked(2, :before, 1)])
  expect keepers_in(dossier) == ["Academy", "Salon", "Tate", "Louvre"]
}

// Reads the latest minute straight from the network, so as to share nothing with the page.
fn latest_start(found: Chronology, at: Size) -> Int { -found.network.leads[start(at)][0] }

test "keepers go by the evidence, then by the latest start, then as laid, with temporary ones last" (
  facts: List<worlds.SmallFact>,
  temporary: [Bool; 2],
) {
  kinds = [Kind.loan, :storage, :consignment, :seizure, :storage, :consignment]
  var dossier = dossier_of([])
  for i, kind in kinds {
    _ = dossier.add_clip("Keeper {i}", kind, is_temporary: i is 1 | 2 and temporary[i - 1])
  }

  for small in facts { add_if_it_agrees(edit dossier, small.story_fact()) }
  found = worked_out(dossier)
  printed = draft(dossier, found).flat_map(section => section.lines).filter_map(line => line.clip)
  expect printed.sorted() == [0, 1, 2, 3, 4, 5]
  for i, below in printed {
    for above in printed[..i] {
      if dossier.clips[above].is_temporary != dossier.clips[below].is_temporary {
        expect dossier.clips[below].is_temporary
        continue
      }

      expect not found.comes_before(below, above)
      (first, second) = (latest_start(found, above), latest_start(found, below))
      expect first < second or (first == second and above < below)
    }
  }
}
