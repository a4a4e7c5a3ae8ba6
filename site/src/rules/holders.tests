import ./evidence { Fact }
import ./helpers { dated, day, dossier_of, worked_out }

// Ann owns it through 1900 and Bea through 1920. Nothing is known of Cy.
fn shown(extra: List<Fact>, track: Track, typed: Str) -> Text {
  dossier = dossier_of(
    [("Ann", :purchase), ("Bea", :gift), ("Cy", :purchase), ("Museum", :loan)],
    extra + [
      dated(1, :throughout, "1900"), dated(2, :throughout, "1920"),
      dated(4, :throughout, "May 1900"),
    ],
  )
  found = worked_out(dossier)
  holders = on_day(found, track, day(typed))
  var words = holders.certain.map(at => "{dossier.clips[at].name}")
  words += holders.possible.map(at => "{dossier.clips[at].name}?")
  if holders.is_in_gap { words.push("gap") }
  words.join(" ")
}

test "certainty stops on the day that the evidence does" {
  expect shown([], :ownership, "30 Dec 1900") == "Ann"
  expect shown([], :ownership, "31 Dec 1900") == "Ann Bea? Cy?"
  expect shown([], :ownership, "1 Jan 1901") == "Ann? Bea? Cy? gap"
}

test "a direct handover leaves no room for anyone else, though its date is unknown" {
  expect shown([:linked(1, :passed_to, 2)], :ownership, "1910") == "Ann? Bea?"
}

test "the seller and the buyer both had it on the day of the sale" {
  sale: List<Fact> = [:linked(1, :passed_to, 2), dated(1, :ended, "5 May 1910")]
  expect shown(sale, :ownership, "4 May 1910") == "Ann"
  expect shown(sale, :ownership, "5 May 1910") == "Ann Bea"
  expect shown(sale, :ownership, "6 May 1910") == "Bea"
}

test "during a loan the borrower keeps it and the lender still owns it" {
  expect shown([], :custody, "15 May 1900") == "Museum"
  expect shown([], :ownership, "15 May 1900") == "Ann"
}

test "nobody unrecorded comes before a clip that began with the making, on its own track" {
  expect shown([], :ownership, "1890") == "Ann? Cy? gap"
  expect shown([:began_with_making(1)], :ownership, "1890") == "Ann?"
  expect shown([:began_with_making(1)], :ownership, "1910") == "Ann? Bea? Cy? gap"
  expect shown([:began_with_making(1)], :custody, "1890") == "Museum? gap"
  expect shown([:began_with_making(4)], :custody, "1890") == "Museum?"
  expect shown([:began_with_making(3), :linked(3, :passed_to, 1)], :ownership, "1890") == "Ann? Cy?"
}
