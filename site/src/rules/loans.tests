import ./clip { Kind }
import ./clip_entry { ClipEntry }
import ./dossier { Dossier }
import ./evidence { Fact, LinkVerb, Source }
import ./helpers { dated, dossier_of, lasted, worked_out }
import ./note_checks { check_notes }
import ./plain_text
import ./provenance

fn line_of(dossier: Dossier, name: Str) -> Text {
  check_notes(dossier)
  lines = provenance.draft(dossier, worked_out(dossier)).flat_map(section => section.lines)
  line = lines.first_where(it => it.text.starts_with("{name}, ")) else panic("it has no line")
  "{line.text}{line.marks()}"
}

// Ann is clip 1, and the Salon is clip 2.
fn salon(sources: [List<Fact>], owner: Str = "Ann") -> Text {
  line_of(
    dossier_of([(owner, :purchase)], temporary: [("Salon", :loan)], sources: sources),
    "Salon",
  )
}

test "a link names the lender of a loan that has no dates" {
  expect salon([[:linked(2, :within, 1)]]) == "Salon, borrowed at an unknown date; lent by Ann. [1]"
  expect salon([[:linked(2, :began_during, 1)]]) == "Salon, borrowed at an unknown date. [1]"
}

test "a lender's name that ends in a full stop gets no second one" {
  expect salon([[:linked(2, :within, 1)]], owner: "Agnew & Co.")
    == "Salon, borrowed at an unknown date; lent by Agnew & Co. [1]"
}

fn is_lent_by_owner(began: Str, ended: Str) -> Bool {
  salon([lasted(1, began, ended), lasted(2, "4 May 1912", "27 July 1912")]).contains("lent by Ann")
}

test is_lent_by_owner {
  "4 May 1912", "27 July 1912" => true
  "5 May 1912", "27 July 1912" => false
  "4 May 1912", "26 July 1912" => false
  "April 1912", "August 1912"  => true
  "May 1912", "August 1912"    => false
  "April 1912", "July 1912"    => false
}

test "one edge of a loan can rest on a link, and the other on dates" {
  expect salon([
    [dated(1, :seen, "1930")],
    [dated(1, :seen, "1940")],
    [:linked(2, :began_during, 1), dated(2, :ended, "1912")],
  ]) == "Salon, borrowed by 1912; until 1912; lent by Ann. [1, 3]"
}

test "a line adds no dated source for a lender that its own source gives" {
  expect salon([
    [dated(1, :seen, "1900")],
    [dated(1, :seen, "1930")],
    lasted(2, "1912", "1912") + [:linked(2, :within, 1)],
  ]) == "Salon, borrowed in 1912; until 1912; lent by Ann. [3]"
}

test "a keeper who isn't a borrower has no town and no lender" {
  dossier = dossier_of(
    [("Ann", :gift), ("Rome", :location)],
    temporary: [("Bank", :storage)],
    sources: [[:linked(3, :within, 1), :linked(3, :within, 2)]],
  )
  expect line_of(dossier, "Bank") == "Bank, taken into storage at an unknown date. [1]"
}

fn lay_loan(edit dossier: Dossier, name: Str, venue: Str, began: Str, ended: Str) {
  entry = ClipEntry { name, kind: :loan, is_temporary: true, venue, began, ended, source: name }
  entry.lay(edit dossier)
}

const museum = 1
const basel = 2

// The Museum has it in Basel from 1950 to 1990. Any temporary clips have the ids from 5 on.
fn long_loan(temporary: [(Str, Kind)] = [], sources: [List<Fact>] = []) -> Dossier {
  given: List<List<Fact>> = [
    lasted(museum, "1950", "1990") + [:linked(museum, :within, basel)],
    [
      dated(3, :began, "1940"), :linked(3, :passed_to, 4), dated(4, :began, "1970"),
      dated(4, :seen, "2000"),
    ],
  ]
  homes: List<(Str, Kind)> = [
    ("Museum", :loan), ("Basel", :location), ("Ann", :gift), ("Ben", :gift),
  ]
  dossier_of(homes, temporary: temporary, sources: given + sources)
}

const in_basel = "Museum, Basel, borrowed in 1950; until 1990. [1]"
const nowhere = "Museum, borrowed in 1950; until 1990. [1]"

test "a loan that outlasts a sale has a town, and no lender" {
  expect line_of(long_loan(), "Museum") == in_basel
}

test "a long loan keeps its town when it's lent on, and the owner is the lender of that" {
  var dossier = long_loan()
  lay_loan(edit dossier, "Tate", "London", "1 March 1980", "30 June 1980")
  expect line_of(dossier, "Museum") == in_basel
  expect line_of(dossier, "Tate")
    == "Tate, London, borrowed on 1 March 1980; until 30 June 1980; lent by Ben. [2, 3]"
  expect plain_text.as_text(dossier, provenance.draft(dossier, worked_out(dossier)))
    .contains("\nExhibited\nTate, London, ")
}

test "it keeps it however loosely its temporary clips are dated" {
  var dossier = long_loan()
  (began, ended) = each(("1980", "1980"), ("after 1960", ""), ("", ""))
  lay_loan(edit dossier, "Tate", "London", began, ended)
  lay_loan(edit dossier, "Louvre", "Paris", began, ended)
  expect line_of(dossier, "Museum") == in_basel
}

fn keeps_town(left: Str, came_back: Str) -> Bool {
  dossier = long_loan(
    [("Tate", :loan), ("London", :location)],
    [lasted(5, "1 March 1980", "30 June 1980"), lasted(6, left, came_back)],
  )
  line_of(dossier, "Museum") == in_basel
}

// The painting isn't away on a temporary clip's first day or its last, so a night out of town
// doesn't count.
test keeps_town {
  "1 March 1980", "30 June 1980"     => true
  "29 February 1980", "30 June 1980" => false
  "1 March 1980", "1 July 1980"      => false
  "April 1980", "May 1980"           => true
  "1 May 1985", "2 May 1985"         => true
  "1 May 1985", "3 May 1985"         => false
  "1900", "1 January 1950"           => true
  "1900", "2 January 1950"           => false
}

test "a stay out of town may span a tour, but not a homecoming" {
  (verb, line) = each((LinkVerb.passed_to, in_basel), (LinkVerb.before, nowhere))
  dossier = long_loan(
    [("Tate", :loan), ("Academy", :loan), ("London", :location)],
    [[:linked(5, verb, 6), :linked(7, :began_with, 5), :linked(7, :ended_with, 6)]],
  )
  expect line_of(dossier, "Museum") == line
}

test "two nights out of town may make a day away, unless they're a day apart" {
  (left, came_back, line) =
    each(("2 May 1985", "3 May 1985", nowhere), ("3 May 1985", "4 May 1985", in_basel))
  dossier = long_loan(
    [("Bern", :location), ("Chur", :location)],
    [lasted(5, "1 May 1985", "2 May 1985"), lasted(6, left, came_back)],
  )
  expect line_of(dossier, "Museum") == line
}

test "a home town isn't named while an undated temporary clip may fall within the loan" {
  expect line_of(long_loan([("Nice", :location)]), "Museum") == nowhere
  expect line_of(long_loan([("Nice", :location)], [[:linked(5, :before, museum)]]), "Museum")
    == "Museum, Basel, borrowed in 1950; until 1990. [1, 3]"
}

test "an exhibition at home keeps its town beside an undated one elsewhere, which can't overlap it" {
  var dossier = long_loan()
  lay_loan(edit dossier, "Fair", "", "1 March 1980", "30 June 1980")
  lay_loan(edit dossier, "Tate", "London", "", "")
  expect line_of(dossier, "Fair")
    == "Fair, Basel, borrowed on 1 March 1980; until 30 June 1980; lent by Ben. [1, 2, 3]"
}

fn day_of_sale() -> Dossier {
  dossier_of([("Ann", :purchase), ("Ben", :purchase), ("Kent", :location)], sources: [
    [:linked(1, :passed_to, 2), dated(2, :began, "5 May 1960"), dated(3, :throughout, "1960")],
  ])
}

test "on the day of a sale neither owner is the lender, and a temporary place beats a home" {
  var dossier = day_of_sale()
  lay_loan(edit dossier, "Fair", "Paris", "5 May 1960", "5 May 1960")
  expect line_of(dossier, "Fair") == "Fair, Paris, borrowed on 5 May 1960; until 5 May 1960. [2]"
}

test "two temporary places that fit leave no town, though the home fits too" {
  var dossier = day_of_sale()
  lay_loan(edit dossier, "Fair", "Paris", "5 May 1960", "5 May 1960")
  lay_loan(edit dossier, "Salon", "Lille", "5 May 1960", "5 May 1960")
  expect line_of(dossier, "Fair") == "Fair, borrowed on 5 May 1960; until 5 May 1960. [2]"
}

test "nor is either of two homes named on the day of a move" {
  dossier = dossier_of(
    [("Kent", :location), ("Bath", :location)],
    temporary: [("Fair", :loan)],
    sources: [
      [:linked(1, :passed_to, 2), dated(2, :began, "5 May 1960")],
      lasted(3, "5 May 1960", "5 May 1960"),
    ],
  )
  expect line_of(dossier, "Fair") == "Fair, borrowed on 5 May 1960; until 5 May 1960. [2]"
}

// Trying every order of the temporary clips, to see if they could lead up to the night away, would
// never end.
test "a loan keeps its town after many undated temporary places, which can't lead to a night away" {
  var dossier = long_loan([("Bern", :location)], [lasted(5, "1 January 1950", "2 January 1950")])
  _ = dossier.add_source("Letter", "", [:linked(5, :within, museum)])
  store = dossier.add_clip("Store", :storage)
  _ = dossier.add_source("Receipt", "", [:linked(store, :before, museum)])
  for number in 1..=18 {
    spa = dossier.add_clip("Spa {number}", :location, is_temporary: true)
    _ = dossier.add_source("Diary", "", [:linked(spa, :before, store)])
  }

  expect line_of(dossier, "Museum")
    == "Museum, Basel, borrowed on 1 January 1950; until 1990. [1, 3, 4, 5]"
}

const gestapo = 2

// Sources 1 and 2 date the ownership and the seizure, and source 3 the loan.
fn seized(year: Int) -> Dossier {
  var dossier = dossier_of([("Ernst Lindauer", :purchase), ("Gestapo", :seizure)], sources: [
    lasted(1, "1930", "1950"),
    lasted(gestapo, "1938", "1945"),
  ])
  lay_loan(edit dossier, "Kunsthaus", "Vienna", "May {year}", "July {year}")
  dossier
}

fn kunsthaus(year: Int) -> Text {
  "Kunsthaus, Vienna, borrowed in May {year}; until July {year}"
}

test "the victim of a seizure isn't the lender, during it or afterward" {
  year = each(1941, 1948)
  expect line_of(seized(year), "Kunsthaus") == "{kunsthaus(year)}. [3]"
}

test "a seizure that's known to come later leaves the lender, and its source isn't cited" {
  var dossier = seized(1935)
  expect line_of(dossier, "Kunsthaus") == "{kunsthaus(1935)}; lent by Ernst Lindauer. [1, 3]"
  dossier.set_aside(dossier.sources[1].id, true)
  expect line_of(dossier, "Kunsthaus") == "{kunsthaus(1935)}. [3]"
}

test "a later owner is the lender only if the seizure is known to have ended" {
  var dossier = seized(1960)
  heirs = dossier.add_clip("Lindauer heirs", :inheritance)
  _ = dossier.add_source("S4", "", [dated(heirs, :began, "1950"), dated(heirs, :seen, "1970")])
  expect line_of(dossier, "Kunsthaus") == "{kunsthaus(1960)}; lent by Lindauer heirs. [3, 4]"
  dossier.replace_source(Source { ..dossier.sources[1], facts: [dated(gestapo, :began, "1938")] })
  expect line_of(dossier, "Kunsthaus") == "{kunsthaus(1960)}. [3]"
}

// Ann is clip 1, the seizure is 2, and the Salon is 3.
fn keeps_lender(facts: List<Fact>) -> Bool {
  dossier = dossier_of(
    [("Ann", :purchase), ("Police", :seizure)],
    temporary: [("Salon", :loan)],
    sources: [[:linked(3, :within, 1)], facts],
  )
  line_of(dossier, "Salon").contains("lent by Ann")
}

// The same moment counts as before and as after, but the same day doesn't.
test keeps_lender {
  [:linked(3, :passed_to, 2)]                                      => true
  [dated(3, :ended, "5 May 1938"), dated(2, :began, "5 May 1938")] => false
  [dated(3, :ended, "5 May 1938"), dated(2, :began, "6 May 1938")] => true
  [:linked(2, :began_with, 1), :linked(2, :passed_to, 3)]          => true
  [:linked(2, :began_during, 1), :linked(2, :passed_to, 3)]        => false
  [:linked(1, :began_during, 2), :linked(2, :before, 3)]           => true
  [:linked(1, :began_during, 2)]                                   => false
}
