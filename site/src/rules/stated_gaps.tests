// Tests the gaps that a draft states.
import ./dossier { Dossier }
import ./drafts { dates_of_gap, drafted }
import ./helpers { dated, dossier_of, worked_out }
import ./holders
import ./period { Day }
import ./worlds { Lineage, Story, story_days }

test "an empty dossier is one gap" {
  expect drafted(dossier_of([]))[2..] == [
    "[Gap: no owner is recorded. Others may have owned it at any time. This overlaps 1933–1945.]",
  ]
}

test "an artist who is recorded only long after the making doesn't hide the war years" {
  dossier = dossier_of(
    [("Ann", :artist), ("Dealer", :purchase)],
    [
      :made(helpers.dates("1925")), dated(1, :began, "1948"), :linked(1, :passed_to, 2),
      dated(2, :began, "1950"),
    ],
  )
  expect drafted(dossier)[1..6] == [
    "Provenance",
    "[Gap: no earlier owner is established. Others may have owned it between 1925 and 1948. This overlaps 1933–1945.] [1, 2]",
    "Ann, the artist, first owned in 1948. [2, 3]",
    "Dealer, purchased from the above in 1950. [3, 4]",
    "[No later owner is established. Others may have owned it from 1950 on.] [4]",
  ]
}

test "an owner who's linked to the making through a place dates it, and has no gap before her" {
  dossier = dossier_of(
    [("Paris", :location), ("Lady Ashe", :purchase)],
    [:began_with_making(1), :linked(2, :began_with, 1), dated(2, :began, "1902")],
  )
  expect worked_out(dossier).made() == helpers.dates("1902")
  expect drafted(dossier)[1..3] == ["Provenance", "Lady Ashe, purchased in 1902. [2, 3]"]
}

fn is_flagged(left: Str, arrived: Str) -> Bool {
  dossier = dossier_of(
    [("Ann", :gift), ("Bea", :gift)],
    [dated(1, :ended, left), dated(2, :began, arrived)],
  )
  drafted(dossier).any(line => line.contains("from Ann to Bea") and line.contains("1933–1945"))
}

test is_flagged {
  "1930", "31 Dec 1932" => false
  "1930", "1 Jan 1933"  => true
  "31 Dec 1945", "1950" => true
  "1 Jan 1946", "1950"  => false
}

test "the text has a gap wherever the playhead does, and warns of just those in 1933–1945" (
  story: Story,
) {
  dossier = story.dossier()
  (found, lines) = (worked_out(dossier), drafted(dossier))
  gaps = lines.filter_map(line => dates_of_gap(line))
  for day in story_days.flat_map(day => [day - 1, day, day + 1]) {
    if day >= found.made().first and holders.on_day(found, :ownership, day).is_in_gap {
      expect gaps.any(dates => dates.has(day))
    }
  }

  for line in lines {
    dates = dates_of_gap(line) else continue
    is_in_the_era =
      period.date_of(dates.first).year <= 1945 and period.date_of(dates.last).year >= 1933
    expect line.contains("This overlaps 1933–1945.") == is_in_the_era
  }
}

fn in_stated_gaps(dossier: Dossier, days: [Day]) -> List<Day> {
  gaps = drafted(dossier).filter_map(line => dates_of_gap(line))
  days.filter(day => gaps.any(dates => dates.has(day)))
}

// A gap includes the days on which it opens and closes, so these are days that no source gives.
const quiet_days: List<Day> = [
  "1920", "June 1925", "1930", "1935", "1940", "1947", "15 May 1948", "1950",
].map(typed => helpers.day(typed))

test "the text has no gap where the playhead has none" (lineage: Lineage) {
  dossier = lineage.dossier()
  found = worked_out(dossier)
  expect in_stated_gaps(dossier, quiet_days)
    == quiet_days.filter(day => holders.on_day(found, :ownership, day).is_in_gap)
}

test "switching a source off never takes a day out of the stated gaps" (lineage: Lineage) {
  fuller = lineage.dossier()
  in_gaps = in_stated_gaps(fuller, quiet_days + story_days)
  for source in fuller.sources {
    var lesser = copy fuller
    lesser.set_aside(source.id, true)
    expect in_stated_gaps(lesser, in_gaps) == in_gaps
  }
}
