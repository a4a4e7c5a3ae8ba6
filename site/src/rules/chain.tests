import ./chronology { work_out }
import ./helpers { dated, dossier_of }
import ./holders
import ./worlds { SmallDay, SmallFact, world }

test "owners go in order of evidence, with a gap wherever no handover is shown" {
  dossier = dossier_of(
    [("Vague", :gift), ("Cy", :purchase), ("Bea", :purchase), ("Ann", :purchase)],
    [
      :made(helpers.dates("1870")), dated(4, :seen, "1880"), :linked(4, :passed_to, 3),
      dated(3, :seen, "1932"), dated(2, :seen, "1946"),
    ],
  )
  found = work_out(dossier.clips, dossier.statements()) else panic("these agree")
  owners = of(found, :ownership)
  expect owners == Chain { placed: [3, 2, 1], unplaced: [0] }
  gaps = owners.gaps(found)
  expect gaps.map(gap => "{gap.dates}") == ["1870 to 1880", "1932 to 1946", "1946 or later"]
  expect gaps.map(gap => gap.touches_nazi_era()) == [false, true, false]
}

test "a day that the playhead can't account for is in a stated gap" (
  facts: List<SmallFact>,
  day: SmallDay,
) {
  dossier = world(facts)
  found = work_out(dossier.clips, dossier.statements()) else return
  owners = of(found, :ownership)
  expect (owners.placed + owners.unplaced).sorted() == [0, 1, 2]
  for i in 1..owners.placed.size {
    expect found.comes_before(owners.placed[i - 1], owners.placed[i])
  }

  if holders.on_day(found, :ownership, day).is_in_gap {
    expect owners.gaps(found).any(gap => gap.dates.has(day))
  }
}

test "an owner who's certain through the war isn't pushed out by vaguer ones" {
  dossier = dossier_of(
    [("Ann", :gift), ("Bea", :gift), ("Cy", :gift)],
    [:linked(1, :passed_to, 2), dated(3, :throughout, "1930 to 1950")],
  )
  found = work_out(dossier.clips, dossier.statements()) else panic("these agree")
  expect of(found, :ownership) == Chain { placed: [2], unplaced: [0, 1] }
}
