import ./chronology { work_out }
import ./helpers { dated, dossier_of }
import ./sample

fn drafted(dossier: Dossier) -> List<Text> {
  found = work_out(dossier.clips, dossier.statements()) else panic("these agree")
  text = as_text(dossier, draft(dossier, found))
  text.lines().filter(line => not line.is_empty()).map(line => "{line}")
}

test "the sample's provenance states its gap, and keeps borrowers apart from owners" {
  expect drafted(sample.ferry())[3..18] == [
    "Provenance",
    "Hélène Marchais, the artist, first owned on 3 October 1874. [1]",
    "Sir Edmund Harcourt, purchased from the above on 12 March 1881. [1, 2, 3]",
    "Clara Lindauer, purchased from the above between 27 July 1895 and 9 June 1921. [3, 4, 5]",
    "Ernst Lindauer, inherited from the above on 17 February 1926; until sometime between 2 October 1936 and April 1951. [5, 6]",
    "[Gap: no direct transfer from Ernst Lindauer to Walter Amsler is documented. Others may have owned it between 2 October 1936 and April 1951. This overlaps 1933–1945.]",
    "Walter Amsler, acquired between 2 October 1936 and April 1951. [7, 8]",
    "Whitlock family, purchased from the above on 21 November 1968; until at least 2026. [8, 9]",
    "[No later owner is established. Others may have owned it from 2026 on.]",
    "Loans and other custody",
    "Northgate Gallery, borrowed on 4 May 1895; until 27 July 1895. [2]",
    "Spedition Kranz, taken into storage on 2 October 1936; until sometime between 2 October 1936 and April 1951. [6]",
    "Kunsthalle Seefeld, borrowed in April 1951; until 1962. [7]",
    "Sources",
    "[1] The artist's account book",
  ]
}

test "an owner who can't be placed isn't given a place" {
  expect drafted(dossier_of([("Vague", :gift), ("Ann", :purchase)], [dated(2, :seen, "1950")])) == [
    "Study",
    "Provenance",
    "[Gap: no earlier owner is established. Others may have owned it up to 1950. This overlaps 1933–1945.]",
    "Ann, purchased by 1950; until at least 1950. [1]",
    "[No later owner is established. Others may have owned it from 1950 on.]",
    "Other owners, whose place in the order isn't known",
    "Vague, received as a gift at an unknown date.",
    "Sources",
    "[1] S1",
  ]
}

test "an empty dossier is one gap" {
  expect drafted(dossier_of([], []))[2..] == [
    "[Gap: no owner is recorded. Others may have owned it at any time. This overlaps 1933–1945.]",
  ]
}

test "an artist who is recorded only long after the making doesn't hide the war years" {
  dossier = dossier_of(
    [("Ann", :artist), ("Dealer", :purchase)],
    [
      :made(helpers.dates("1925")), dated(1, :began, "1948"), :linked(1, :passed_to, 2),
      dated(2, :began, "1950"),
    ],
  )
  expect drafted(dossier)[1..6] == [
    "Provenance",
    "[Gap: no earlier owner is established. Others may have owned it between 1925 and 1948. This overlaps 1933–1945.]",
    "Ann, the artist, first owned in 1948. [2, 3]",
    "Dealer, purchased from the above in 1950. [3, 4]",
    "[No later owner is established. Others may have owned it from 1950 on.]",
  ]
}
