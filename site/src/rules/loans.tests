import ./clip { Clip }
import ./dossier { Dossier }
import ./evidence { Fact }
import ./exhibitions { lasted, with_trips }
import ./helpers { dated }
import ./provenance
import ./worlds { worked_out }

fn line_of(dossier: Dossier, name: Str) -> Text {
  provenance.check_notes(dossier)
  lines = provenance.draft(dossier, worked_out(dossier)).flat_map(section => section.lines)
  line = lines.first_where(it => it.text.starts_with("{name}, ")) else panic("it has no line")
  "{line.text}{line.marks()}"
}

// Ann is clip 1, and the Salon is clip 2.
fn salon(sources: [List<Fact>], owner: Str = "Ann") -> Text {
  line_of(with_trips([(owner, :purchase)], [("Salon", :loan)], sources), "Salon")
}

test "a link names the lender of a loan that has no dates" {
  expect salon([[:linked(2, :within, 1)]]) == "Salon, borrowed at an unknown date; lent by Ann. [1]"
  expect salon([[:linked(2, :began_during, 1)]]) == "Salon, borrowed at an unknown date. [1]"
}

test "a lender's name that ends in a full stop gets no second one" {
  expect salon([[:linked(2, :within, 1)]], owner: "Agnew & Co.")
    == "Salon, borrowed at an unknown date; lent by Agnew & Co. [1]"
}

fn is_lent_by_owner(began: Str, ended: Str) -> Bool {
  salon([lasted(1, began, ended), lasted(2, "4 May 1912", "27 July 1912")]).contains("lent by Ann")
}

test is_lent_by_owner {
  "4 May 1912", "27 July 1912" => true
  "5 May 1912", "27 July 1912" => false
  "4 May 1912", "26 July 1912" => false
  "April 1912", "August 1912"  => true
  "May 1912", "August 1912"    => false
  "April 1912", "July 1912"    => false
}

test "one edge of a loan can rest on a link, and the other on dates" {
  expect salon([
    [dated(1, :seen, "1930")],
    [dated(1, :seen, "1940")],
    [:linked(2, :began_during, 1), dated(2, :ended, "1912")],
  ]) == "Salon, borrowed by 1912; until 1912; lent by Ann. [1, 3]"
}

test "a line adds no dated source for a lender that its own source gives" {
  expect salon([
    [dated(1, :seen, "1900")],
    [dated(1, :seen, "1930")],
    lasted(2, "1912", "1912") + [:linked(2, :within, 1)],
  ]) == "Salon, borrowed in 1912; until 1912; lent by Ann. [3]"
}

test "a keeper who isn't a borrower has no lender" {
  dossier = with_trips([("Ann", :gift)], [("Bank", :storage)], [[:linked(2, :within, 1)]])
  expect line_of(dossier, "Bank") == "Bank, taken into storage at an unknown date. [1]"
}
