import ./evidence { DateVerb, Fact }
import ./helpers { dated, dossier_of, worked_out }
import ./holders
import ./worlds { Story, story_days }

test "owners go in order of evidence, with a gap wherever no handover is shown" {
  dossier = dossier_of(
    [("Vague", :gift), ("Cy", :purchase), ("Bea", :purchase), ("Ann", :purchase)],
    [
      :made(helpers.dates("1870")), dated(4, :seen, "1880"), :linked(4, :passed_to, 3),
      dated(3, :seen, "1932"), dated(2, :seen, "1946"),
    ],
  )
  found = worked_out(dossier)
  owners = of(found, :ownership)
  expect owners == Chain { placed: [3, 2, 1], unplaced: [0] }
  gaps = owners.gaps(found)
  expect gaps.map(gap => "{gap.dates}") == ["1870 to 1880", "1932 to 1946", "1946 or later"]
  expect gaps.map(gap => gap.touches_nazi_era()) == [false, true, false]
}

test "a day that the playhead can't account for is in a stated gap" (story: Story) {
  found = worked_out(story.dossier())
  for track in Track.all {
    order = of(found, track)
    expected: List<Size> = match track {
      :ownership => [0, 1, 2]
      :custody => [3, 4]
      :place => [5]
    }

    temporary = of(found, track, sort: :temporary)
    expect (order.placed + order.unplaced + temporary.placed + temporary.unplaced).sorted()
      == expected
    for placed in [order.placed, temporary.placed] {
      for i in 1..placed.size { expect found.comes_before(placed[i - 1], placed[i]) }
    }

    for day in story_days.flat_map(day => [day - 1, day, day + 1]) {
      // Before the making, the playhead says "Not yet painted".
      if day >= found.made().first and holders.on_day(found, track, day).is_in_gap {
        expect order.gaps(found).any(gap => gap.dates.has(day))
      }
    }
  }
}

fn gap_before_the_artist(made: Str?, verb: DateVerb, typed: Str) -> Text {
  var facts: List<Fact> = [dated(1, verb, typed)]
  if made is some(date) { facts.push(:made(helpers.dates(date))) }
  found = worked_out(dossier_of([("Ann", :artist)], facts))
  gap = of(found, :ownership).gaps(found).first_where(gap => gap.after is none) else return "none"
  "{gap.dates}"
}

test gap_before_the_artist {
  "1925", :began, "1948"                 => "1925 to 1948"
  "1925", :seen, "1948"                  => "1925 to 1948"
  none, :began, "1948"                   => "by 1948"
  "1930 to 1950", :began, "1930 to 1950" => "1930 to 1950"
  "1874", :began, "1874"                 => "1874"
  "4 May 1925", :began, "5 May 1925"     => "4 May 1925 to 5 May 1925"
  "5 May 1925", :began, "5 May 1925"     => "none"
}

test "an owner who's certain through the war isn't pushed out by vaguer ones" {
  dossier = dossier_of(
    [("Ann", :gift), ("Bea", :gift), ("Cy", :gift)],
    [:linked(1, :passed_to, 2), dated(3, :throughout, "1930 to 1950")],
  )
  found = worked_out(dossier)
  expect of(found, :ownership) == Chain { placed: [2], unplaced: [0, 1] }
}
