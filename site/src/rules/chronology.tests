import ./clip { Kind }
import ./evidence { Fact }
import ./helpers { dated, dossier_of }

const cast: List<(Str, Kind)> = [("Ann", :purchase), ("Bea", :purchase), ("Museum", :loan)]

fn edges(facts: [Fact]) -> List<Text> {
  dossier = dossier_of(cast, facts)
  found = work_out(dossier.clips, dossier.statements()) else return ["contradiction"]
  List.filled_by(cast.size, at => "{found.span(at).start} / {found.span(at).end}")
}

test "a sale falls after the exhibition and before the will" {
  facts: List<Fact> = [
    dated(3, :throughout, "May 1895"), :linked(3, :within, 1), :linked(1, :passed_to, 2),
    dated(2, :seen, "9 June 1921"),
  ]
  expect edges(facts) == [
    "by 1 May 1895 / 31 May 1895 to 9 June 1921",
    "31 May 1895 to 9 June 1921 / 9 June 1921 or later",
    "by 1 May 1895 / 31 May 1895 to 9 June 1921",
  ]
}

test "dates alone put two owners in order, and the order in which clips were added doesn't" {
  expect edges([dated(1, :seen, "1950"), dated(2, :seen, "1900")])
    == ["1900 to 1950 / 1950 or later", "by 1900 / 1900 to 1950", "any time / any time"]
  expect edges([dated(1, :seen, "1950")])[1] == "any time / any time"
}

test "nothing begins before the painting was made" {
  expect edges([:made(helpers.dates("c. 1875"))])[2] == "1870 or later / 1870 or later"
}

test "a dealer can buy and sell on one day" {
  expect edges([dated(1, :began, "5 May 1899"), dated(1, :ended, "5 May 1899")])[0]
    == "5 May 1899 / 5 May 1899"
}

test "contradictions need no dates" {
  expect edges([:linked(1, :before, 2), :linked(2, :before, 1)]) == ["contradiction"]
  expect edges([:linked(3, :within, 1), :linked(3, :within, 2)]) == ["contradiction"]
}

test "two sources can disagree about when the painting was made" {
  expect edges([:made(helpers.dates("1874")), :made(helpers.dates("1880"))]) == ["contradiction"]
}

test "limits pass both ways between the making and a clip that began with it" {
  from_making: List<Fact> = [:began_with_making(3)]
  expect edges(from_making + [:made(helpers.dates("1937"))])[2] == "1937 / 1937 or later"
  expect edges(from_making + [dated(3, :began, "1902")])[0] == "1902 or later / 1902 or later"
  expect edges(from_making + [dated(1, :seen, "1910")])[2] == "by 1910 / any time"
}

test "an owner who began with the making comes before every other" {
  expect edges([:began_with_making(2), dated(1, :seen, "1950")])[1] == "by 1950 / by 1950"
  expect edges([:began_with_making(2), :linked(1, :before, 2)]) == ["contradiction"]
}
