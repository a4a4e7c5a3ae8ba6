import ./evidence { Fact }
import ./helpers { dated, dossier_of, lasted, worked_out }
import ./worlds { Tale }

// The homes are 1 and 2, and the temporary clips 3 and 4.
fn marked(facts: List<Fact>) -> List<Text> {
  dossier = dossier_of(
    [("House", :possession), ("Flat", :possession)],
    temporary: [("Academy", :loan), ("Louvre", :loan)],
    sources: [facts],
  )
  on_track(worked_out(dossier), :custody).map(dates => "{dates}")
}

const two_homes = lasted(1, "1900", "5 May 1910") + lasted(2, "5 May 1920", "1930")

test "no gap is marked around an exhibition, or over one between homes" {
  expect marked(two_homes + lasted(3, "1905", "1906")) == ["5 May 1910 to 5 May 1920"]
  expect marked(two_homes + lasted(3, "4 May 1912", "27 July 1912"))
    == ["5 May 1910 to 3 May 1912", "28 July 1912 to 5 May 1920"]
  expect marked(two_homes + lasted(3, "1909", "1921")).is_empty()
}

test "an undated temporary clip closes a gap if it's linked to the homes on both sides" {
  homes: List<Fact> = [dated(1, :seen, "1900"), dated(2, :seen, "1930")]
  leaving = each(Fact.linked(1, :passed_to, 3), Fact.linked(3, :began_during, 1))
  arriving = each(Fact.linked(3, :passed_to, 2), Fact.linked(2, :began_during, 3))
  expect marked(homes + [leaving]) == ["1900 to 1930"]
  expect marked(homes + [leaving, dated(3, :ended, "May 1920")]) == ["May 1920 to 1930"]
  expect marked(homes + [arriving, dated(3, :began, "May 1920")]) == ["1900 to May 1920"]
  expect marked(homes + [leaving, arriving]).is_empty()
}

test "a gap is marked between a temporary clip and a later home, and between two with no home" {
  temporary = lasted(3, "4 May 1850", "27 July 1850") + lasted(4, "4 May 1860", "27 July 1860")
  expect marked(temporary) == ["28 July 1850 to 3 May 1860"]
  expect marked(temporary + two_homes)
    == ["28 July 1850 to 3 May 1860", "28 July 1860 to 1900", "5 May 1910 to 5 May 1920"]
}

test "within a marked gap, the playhead can account for no day" (tale: Tale) {
  found = worked_out(tale.dossier())
  for dates in on_track(found, :custody) {
    for day in dates.first..=min(dates.last, 10) {
      expect not found.of_sort(:custody, :temporary)
        .any(at => found.span(at).certain()?.has(day) == true)
      if dates.first < day < dates.last { expect holders.on_day(found, :custody, day).is_in_gap }
    }
  }
}
