import ./clip { Kind }
import ./evidence { Fact, LinkVerb }
import ./exhibitions { academy, exhibited, house, lent_on, summer_show, toured }
import ./helpers { dated, dossier_of, lasted, worked_out }
import ./holders
import ./limits { start }
import ./period { Period }
import ./plain_text
import ./sample
import ./worlds { Lineage, RunSize, Story, Tale, add_if_it_agrees, owner_names, story_days }

fn drafted(dossier: Dossier) -> List<Text> {
  text = plain_text.as_text(dossier, draft(dossier, worked_out(dossier)))
  text.lines().filter(line => not line.is_empty()).map(line => "{line}")
}

test "the sample's provenance states its gap, and keeps borrowers apart from owners" {
  expect drafted(sample.ferry())[3..20] == [
    "Provenance",
    "Hélène Marchais, the artist, first owned on 3 October 1874. [1]",
    "Sir Edmund Harcourt, purchased from the above on 12 March 1881. [1, 2, 3]",
    "Clara Lindauer, purchased from the above between 27 July 1895 and 9 June 1921. [2, 3, 4, 5]",
    "Ernst Lindauer, inherited from the above on 17 February 1926; until sometime between 2 October 1936 and April 1951. [5, 6, 7]",
    "[Gap: no direct transfer from Ernst Lindauer to Walter Amsler is documented. Others may have owned it between 2 October 1936 and April 1951. This overlaps 1933–1945.] [6, 7]",
    "Walter Amsler, acquired between 2 October 1936 and April 1951. [6, 7, 8]",
    "Whitlock family, purchased from the above on 21 November 1968; until at least 2026. [8, 9]",
    "[No later owner is established. Others may have owned it from 2026 on.] [9]",
    "Loans and other custody",
    "Northgate Gallery, London, borrowed on 4 May 1895; until 27 July 1895; lent by Sir Edmund Harcourt. [2]",
    "Spedition Kranz, taken into storage on 2 October 1936; until sometime between 2 October 1936 and April 1951. [6, 7]",
    "Kunsthalle Seefeld, Zürich, borrowed in April 1951; until 1962; lent by Walter Amsler. [7]",
    "Exhibited",
    "Lake Museum, Chicago, borrowed on 17 September 1994; until 23 April 1995; lent by Whitlock family. [8, 9, 10]",
    "Sources",
    "[1] The artist's account book",
  ]
}

test "an owner who can't be placed isn't given a place" {
  expect drafted(dossier_of([("Vague", :gift), ("Ann", :purchase)], [dated(2, :seen, "1950")])) == [
    "Study",
    "Provenance",
    "[Gap: no earlier owner is established. Others may have owned it up to 1950. This overlaps 1933–1945.] [1]",
    "Ann, purchased by 1950; until at least 1950. [1]",
    "[No later owner is established. Others may have owned it from 1950 on.] [1]",
    "Other owners, whose place in the order isn't known",
    "Vague, received as a gift at an unknown date.",
    "Sources",
    "[1] S1",
  ]
}

test "a source that has no facts or is switched off isn't listed, and keeps its number" {
  var dossier = dossier_of([("Ann", :purchase)], sources: [
    [dated(1, :began, "1900")],
    [],
    [dated(1, :seen, "1905")],
    [dated(1, :ended, "1910")],
  ])
  dossier.set_aside(dossier.sources[2].id, true)
  lines = drafted(dossier)
  expect lines.has("Ann, purchased in 1900; until 1910. [1, 4]")
  expect lines[lines.size - 3..] == ["Sources", "[1] S1", "[4] S4"]
}

test "an empty dossier is one gap" {
  expect drafted(dossier_of([]))[2..] == [
    "[Gap: no owner is recorded. Others may have owned it at any time. This overlaps 1933–1945.]",
  ]
}

test "an artist who is recorded only long after the making doesn't hide the war years" {
  dossier = dossier_of(
    [("Ann", :artist), ("Dealer", :purchase)],
    [
      :made(helpers.dates("1925")), dated(1, :began, "1948"), :linked(1, :passed_to, 2),
      dated(2, :began, "1950"),
    ],
  )
  expect drafted(dossier)[1..6] == [
    "Provenance",
    "[Gap: no earlier owner is established. Others may have owned it between 1925 and 1948. This overlaps 1933–1945.] [1, 2]",
    "Ann, the artist, first owned in 1948. [2, 3]",
    "Dealer, purchased from the above in 1950. [3, 4]",
    "[No later owner is established. Others may have owned it from 1950 on.] [4]",
  ]
}

// Reads a gap's dates back from its line, as a reader of the catalogue would.
fn dates_of_gap(line: Str) -> Period? {
  words = (try line.cut_text("Others may have owned it ").1).cut('.').0
  if words == "at any time" { return period.all_time }
  helpers.dates(words.replace("up to ", "by ").replace("from ", "").replace(" on", " or later"))
}

test "the text has a gap wherever the playhead does, and warns of just those in 1933–1945" (
  story: Story,
) {
  dossier = story.dossier()
  (found, lines) = (worked_out(dossier), drafted(dossier))
  gaps = lines.filter_map(line => dates_of_gap(line))
  for day in story_days.flat_map(day => [day - 1, day, day + 1]) {
    if day >= found.made().first and holders.on_day(found, :ownership, day).is_in_gap {
      expect gaps.any(dates => dates.has(day))
    }
  }

  for line in lines {
    dates = dates_of_gap(line) else continue
    is_in_the_era =
      period.date_of(dates.first).year <= 1945 and period.date_of(dates.last).year >= 1933
    expect line.contains("This overlaps 1933–1945.") == is_in_the_era
  }
}

fn in_stated_gaps(dossier: Dossier, days: [Day]) -> List<Day> {
  gaps = drafted(dossier).filter_map(line => dates_of_gap(line))
  days.filter(day => gaps.any(dates => dates.has(day)))
}

// A gap includes the days on which it opens and closes, so these are days that no source gives.
const quiet_days: List<Day> = [
  "1920", "June 1925", "1930", "1935", "1940", "1947", "15 May 1948", "1950",
].map(typed => helpers.day(typed))

test "the text has no gap where the playhead has none" (lineage: Lineage) {
  dossier = lineage.dossier()
  found = worked_out(dossier)
  expect in_stated_gaps(dossier, quiet_days)
    == quiet_days.filter(day => holders.on_day(found, :ownership, day).is_in_gap)
}

test "switching a source off never takes a day out of the stated gaps" (lineage: Lineage) {
  fuller = lineage.dossier()
  in_gaps = in_stated_gaps(fuller, quiet_days + story_days)
  for source in fuller.sources {
    var lesser = copy fuller
    lesser.set_aside(source.id, true)
    expect in_stated_gaps(lesser, in_gaps) == in_gaps
  }
}

fn is_flagged(left: Str, arrived: Str) -> Bool {
  dossier = dossier_of(
    [("Ann", :gift), ("Bea", :gift)],
    [dated(1, :ended, left), dated(2, :began, arrived)],
  )
  drafted(dossier).any(line => line.contains("from Ann to Bea") and line.contains("1933–1945"))
}

test is_flagged {
  "1930", "31 Dec 1932" => false
  "1930", "1 Jan 1933"  => true
  "31 Dec 1945", "1950" => true
  "1 Jan 1946", "1950"  => false
}

// The text's lines about owners run from the heading "Provenance" to the loans or the sources.
fn owners_part(dossier: Dossier) -> List<Text> {
  lines = drafted(dossier)
  end = lines.find_where(line => line is "Loans and other custody" | "Exhibited" | "Sources")
  lines[2..end else lines.size]
}

test "loans with no link to another track change no word about the owners" (story: Story) {
  // The making is a link between tracks too. search.tests has what loans can do through it.
  facts = story.facts.filter(small => small.fact() is not :began_with_making(_))
  unlent = facts.filter(small => [4, 5].all(id => not small.fact().mentions(id)))
  var lent = Story { ..story, facts: unlent }.dossier()
  var never_lent = copy lent
  for id in [4, 5] {
    lent.replace_clip(Clip { ..lent.clips[id - 1], kind: :loan })
    never_lent.remove_clip(id)
  }

  for small in facts {
    if [1, 2, 3, 6].all(id => not small.fact().mentions(id)) {
      add_if_it_agrees(edit lent, small.story_fact())
    }
  }

  expect owners_part(lent) == owners_part(never_lent)
}

test "whatever links keepers to owners, each owner is listed once, and no keeper among them" (
  story: Story,
) {
  dossier = story.dossier()
  above = owners_part(dossier)
  below = drafted(dossier)[2 + above.size..]
  for name in owner_names {
    expect above.count(line => line.starts_with("{name}, ")) == 1
    for line in below {
      is_loan = line.contains(", borrowed ")
      expect not (if is_loan { line.replace("; lent by {name}.", "") } else { line }).contains(name)
    }
  }

  for keeper in dossier.clips[3..5] {
    expect not above.any(line => line.contains(keeper.name))
    expect below.count(line => line.contains(keeper.name)) == Int(keeper.kind != :possession)
    expect below.any(line => line.replace(", Rome,", ",").starts_with("{keeper.name}, borrowed "))
      == (keeper.kind == :loan)
  }
}

fn line_for(kind: Kind, ended: Str) -> Text {
  dossier = dossier_of([("Ann", kind)], [dated(1, :began, "1938"), dated(1, :ended, ended)])
  drafted(dossier).first_where(line => line.starts_with("Ann")) else "no line"
}

test line_for {
  :restitution, "1950"       => "Ann, restituted in 1938; until 1950. [1, 2]"
  :seizure, "by 1945"        => "Ann, seized in 1938; until sometime between 1938 and 1945. [1, 2]"
  :consignment, "after 1940" => "Ann, taken on consignment in 1938; until at least 1940. [1, 2]"
  :loan, "after 1938"        => "Ann, borrowed in 1938. [1, 2]"
  :possession, "1950"        => "no line"
}

test "undated owners don't push a documented sale across the war out of the history" {
  dossier = dossier_of(
    [("Ann", :gift), ("Bea", :purchase), ("Cy", :gift), ("Di", :gift), ("Ed", :gift)],
    [
      :made(helpers.dates("1900")), dated(1, :seen, "1930"), :linked(1, :passed_to, 2),
      dated(2, :seen, "1950"), :linked(3, :before, 4), :linked(4, :before, 5),
    ],
  )
  expect drafted(dossier)[1..7] == [
    "Provenance",
    "[Gap: no earlier owner is established. Others may have owned it between 1900 and 1930.] [1, 2]",
    "Ann, received as a gift between 1900 and 1930. [1, 2, 3]",
    "Bea, purchased from the above between 1930 and 1950; until at least 1950. [2, 3, 4]",
    "[No later owner is established. Others may have owned it from 1950 on.] [4]",
    "Other owners, whose place in the order isn't known",
  ]
}

test "an artist who takes the picture back from a dealer doesn't own it first" {
  var dossier = dossier_of([("Painter", :artist), ("Dealer", :purchase), ("Painter", :artist)])
  _ = dossier.add_source("S1", "", [:made(helpers.dates("1925")), dated(1, :began, "1925")])
  _ = dossier.add_source("S2", "", [:linked(1, :passed_to, 2), dated(2, :began, "1927")])
  _ = dossier.add_source("S3", "", [:linked(2, :passed_to, 3), dated(3, :began, "1931")])
  expect drafted(dossier).filter(line => line.starts_with("Painter")) == [
    "Painter, the artist, first owned in 1925. [1, 2]",
    "Painter, the artist, acquired from the above in 1931. [3]",
  ]
}

test "an artist is said to have owned it first just if no owner is known to come before" (
  story: Story,
) {
  var dossier = story.dossier()
  artist = Clip { ..dossier.clips[each(0..3)], kind: :artist }
  dossier.replace_clip(artist)
  found = worked_out(dossier)
  is_later = [0, 1, 2].any(other => found.comes_before(other, artist.id - 1))
  opening = "{artist.name}, the artist, {if is_later { "acquired" } else { "first owned" }} "
  expect drafted(dossier).count(line => line.starts_with(opening)) == 1
}

test "an owner who's linked to the making through a place dates it, and has no gap before her" {
  dossier = dossier_of(
    [("Paris", :location), ("Lady Ashe", :purchase)],
    [:began_with_making(1), :linked(2, :began_with, 1), dated(2, :began, "1902")],
  )
  expect worked_out(dossier).made() == helpers.dates("1902")
  expect drafted(dossier)[1..3] == ["Provenance", "Lady Ashe, purchased in 1902. [2, 3]"]
}

test "Clara Lindauer's line cites the catalogue that gives its 1895" {
  expect drafted(sample.ferry()).has(
    "Clara Lindauer, purchased from the above between 27 July 1895 and 9 June 1921. [2, 3, 4, 5]"
  )
}

test "owners, gaps and loans each cite what their dates rest on" {
  dossier = dossier_of(
    [("Ann", :purchase), ("Bea", :purchase), ("Academy", :loan)],
    [
      dated(1, :seen, "1920"), dated(2, :seen, "1950"), :linked(3, :within, 1),
      dated(3, :seen, "1931"), dated(2, :seen, "1960"),
    ],
  )
  expect drafted(dossier)[2..9] == [
    "[Gap: no earlier owner is established. Others may have owned it up to 1920.] [1]",
    "Ann, purchased by 1920; until sometime between 1931 and 1950. [1, 2, 3, 4]",
    "[Gap: no direct transfer from Ann to Bea is documented. Others may have owned it between 1931 and 1950. This overlaps 1933–1945.] [2, 3, 4]",
    "Bea, purchased between 1931 and 1950; until at least 1960. [2, 3, 4, 5]",
    "[No later owner is established. Others may have owned it from 1960 on.] [5]",
    "Loans and other custody",
    "Academy, borrowed by 1931; until sometime between 1931 and 1950; lent by Ann. [2, 3, 4]",
  ]
}

// The two lines stand together, the giver's has no ending, and the taker's says "from the above".
fn states_handover(sections: [Section], giver: Size, taker: Size) -> Bool {
  lines = sections.flat_map(section => section.lines)
  i = lines.find_where(line => line.clip == taker) else panic("every owner has a line")
  i > 0
    and lines[i - 1].clip == giver
    and not lines[i - 1].text.contains("; until ")
    and lines[i].text.contains(" from the above ")
}

// Switches off all but these sources, as a checker might, and sees if the page still gives the
// line's dates and any "from the above", and has a loan's days within the clips that it names.
fn bear_out(numbers: [Int], dossier: Dossier, lines: [Line], i: Int) -> Bool {
  var cited = copy dossier
  for at, source in dossier.sources { cited.set_aside(source.id, not numbers.has(at + 1)) }
  (found, line) = (worked_out(cited), lines[i])
  (above, below) = (lines.get(i - 1)?.clip, lines.get(i + 1)?.clip)
  at = line.clip
    else return dates_of_gap(line.text) == Period {
      first: above.map(clip => found.span(clip).end.first) else found.made().first,
      last: below.map(clip => found.span(clip).start.last) else period.distant_future,
    }

  (span, printed) = (found.span(at), worked_out(dossier).span(at))
  span.start == printed.start
    and (span.end == printed.end or not line.text.contains("; until "))
    and (not line.text.contains("from the above")
      or above.map(giver => states_handover(draft(cited, found), giver, at)) == true)
    and [line.town, line.lender].all(
      named => named.map(outer => limits.shows_days_within(found.network, at, outer)) else true
    )
}

pub fn check_notes(dossier: Dossier) {
  for section in draft(dossier, worked_out(dossier)).filter(it => it.heading != "Sources") {
    for i, line in section.lines {
      var in_use = List<Int>(), mentioning = List<Int>()
      for at, source in dossier.sources {
        if source.is_set_aside { continue }
        in_use.push(at + 1)
        if line.clip is some(clip) and source.mentions(dossier.clips[clip].id) {
          mentioning.push(at + 1)
        }
      }

      expect line.notes == in_use.filter(number => line.notes.has(number))
      expect mentioning.all(number => line.notes.has(number))
      expect bear_out(line.notes, dossier, section.lines, i)
      for added in line.notes.filter(number => not mentioning.has(number)) {
        expect not bear_out(line.notes.filter(it => it != added), dossier, section.lines, i)
      }
    }
  }
}

// Files the facts a few to a source, behind a source that has them all and is switched off.
pub fn refiled(dossier: Dossier, per_source: RunSize) -> Dossier {
  facts = dossier.statements().map(statement => statement.fact)
  var file = copy dossier
  for source in dossier.sources { file.remove_source(source.id) }
  file.set_aside(file.add_source("Monograph", "", facts), true)
  for few in facts.chunks(per_source) { _ = file.add_source("Paper", "", few) }
  file
}

test "a line's sources bear it out alone, and none that was added can be spared" (
  story: Story,
  per_source: RunSize,
) {
  check_notes(refiled(story.dossier(), per_source))
}

test "so do those in a longer line of owners" (lineage: Lineage, per_source: RunSize) {
  check_notes(refiled(lineage.dossier(), per_source))
}

test "so do those of trips, which rest on records at home" (tale: Tale, per_source: RunSize) {
  check_notes(refiled(tale.dossier(), per_source))
}

test "so do the example's, whichever source is switched off" {
  var dossier = sample.ferry()
  dossier.set_aside(dossier.sources[each(0..11)].id, true)
  check_notes(dossier)
}

test "so do those in a long chain that's dated only at its ends, where each line needs many" {
  var dossier = dossier_of([])
  for number in 1..=16 { _ = dossier.add_clip("Owner {number}", :purchase) }
  verb = each(LinkVerb.passed_to, LinkVerb.before)
  for id in 1..16 {
    _ = dossier.add_source("Deed", "", [:linked(id, verb, id + 1)])
  }

  _ = dossier.add_source("Inventory", "", [dated(1, :began, "1600")])
  _ = dossier.add_source("Sale", "", [dated(16, :began, "2000")])
  check_notes(dossier)
}

// The lines between the owners and the sources.
fn keepers_part(dossier: Dossier) -> List<Text> {
  lines = drafted(dossier)
  lines[2 + owners_part(dossier).size..lines.find("Sources") else lines.size]
}

test "a temporary loan is listed as an exhibition" {
  expect keepers_part(exhibited([summer_show]))
    == ["Exhibited", "Academy, borrowed on 4 May 1912; until 27 July 1912. [3]"]
  expect keepers_part(toured()) == [
    "Exhibited",
    "Academy, borrowed on 4 May 1912; until 27 July 1912. [3, 4]",
    "Louvre, borrowed on 27 July 1912; until 30 September 1912. [3, 4]",
  ]
  expect keepers_part(lent_on()) == [
    "Loans and other custody",
    "Museum, borrowed in 1950; until 1990. [1]",
    "Exhibited",
    "Tate, borrowed in 1970; until 1970. [2]",
  ]
}

test "an exhibition cites the records at home that limit it" {
  recorded: List<Fact> = [dated(academy, :seen, "1912")]
  expect keepers_part(exhibited([recorded]))[1]
    == "Academy, borrowed between 1900 and 1912; until sometime between 1912 and 1930. [1, 2, 3]"
  expect keepers_part(exhibited([recorded, [dated(house, :seen, "9 June 1921")]]))[1]
    == "Academy, borrowed between 1900 and 1912; until sometime between 1912 and 9 June 1921. [1, 3, 4]"
}

test "other trips end the list of custody, in order and without plain possession" {
  dossier = dossier_of(
    [("Bank", :storage)],
    temporary: [("Dealer", :consignment), ("Cousin", :possession), ("Police", :seizure)],
    sources: [lasted(1, "1950", "1960"), lasted(2, "1930", "1931"), lasted(4, "1920", "1921")],
  )
  expect keepers_part(dossier).map(line => "{line.cut(',').0}")
    == ["Loans and other custody", "Bank", "Police", "Dealer"]
}

test "two exhibitions of one year both come before a later one, though their own order is open" {
  dossier = dossier_of(
    [],
    temporary: [("Undated", :loan), ("Tate", :loan), ("Academy", :loan), ("Salon", :loan)],
    sources: [lasted(2, "1920", "1920"), lasted(3, "1912", "1912"), lasted(4, "1912", "1912")],
  )
  expect keepers_part(dossier).map(line => "{line.cut(',').0}")
    == ["Exhibited", "Academy", "Salon", "Tate", "Undated"]
}

test "no trip is printed above one that's known to come before it" (tale: Tale) {
  dossier = tale.dossier()
  found = worked_out(dossier)
  for section in draft(dossier, found) {
    trips = section.lines.filter_map(line => line.clip).filter(at => dossier.clips[at].is_temporary)
    for i, at in trips {
      expect not trips[..i].any(above => found.comes_before(at, above))
    }
  }
}

fn keepers_in(dossier: Dossier) -> List<Text> {
  keepers_part(dossier)[1..].map(line => "{line.cut(',').0}")
}

test "two loans of one year both come before later ones, in the order laid unless one is known" {
  var dossier = dossier_of(
    [("Salon", :loan), ("Academy", :loan), ("Tate", :loan), ("Louvre", :loan)],
    sources: [(1, "1895"), (2, "1895"), (3, "1930"), (4, "1951")].map(
      ((id, year)) => lasted(id, year, year)
    ),
  )
  expect keepers_in(dossier) == ["Salon", "Academy", "Tate", "Louvre"]
  _ = dossier.add_source("S5", "", [:linked(2, :before, 1)])
  expect keepers_in(dossier) == ["Academy", "Salon", "Tate", "Louvre"]
}

test "keepers go by the evidence, then by the latest start, then as laid, and trips come last" (
  facts: List<worlds.SmallFact>,
  trips: [Bool; 2],
) {
  kinds = [Kind.loan, :storage, :consignment, :seizure, :storage, :consignment]
  var dossier = dossier_of([])
  for i, kind in kinds {
    _ = dossier.add_clip("Keeper {i}", kind, is_temporary: i is 1 | 2 and trips[i - 1])
  }

  for small in facts { add_if_it_agrees(edit dossier, small.story_fact()) }
  found = worked_out(dossier)
  printed = draft(dossier, found).flat_map(section => section.lines).filter_map(line => line.clip)
  expect printed.sorted() == [0, 1, 2, 3, 4, 5]
  for i, below in printed {
    for above in printed[..i] {
      if dossier.clips[above].is_temporary != dossier.clips[below].is_temporary {
        expect dossier.clips[below].is_temporary
        continue
      }

      expect not found.comes_before(below, above)
      (first, second) = (latest_start(found, above), latest_start(found, below))
      expect first < second or (first == second and above < below)
    }
  }
}

fn latest_start(found: Chronology, at: Size) -> Int { -found.network.leads[start(at)][0] }

// The lines under "Other owners".
fn listed_apart(dossier: Dossier) -> List<Text> {
  lines = owners_part(dossier)
  lines[(lines.find(other_owners_heading) else panic("no owner is listed apart")) + 1..]
}

test "a sale between owners who are listed apart is stated, and rests on no other source" {
  var dossier = dossier_of(
    [
      ("Ben", :purchase), ("Ann", :purchase), ("Cy", :purchase), ("Di", :purchase),
      ("Ed", :purchase),
    ],
    sources: [
      [:linked(2, :passed_to, 1), dated(1, :began, "1938")],
      [:linked(3, :before, 4), :linked(4, :before, 5)],
    ],
  )
  sale: List<Text> = ["Ann, purchased by 1938. [1]", "Ben, purchased from the above in 1938. [1]"]
  expect listed_apart(dossier) == sale
  expect draft(dossier, worked_out(dossier))[0].lines.filter_map(line => line.clip) == [2, 3, 4]
  dossier.set_aside(dossier.sources[1].id, true)
  expect drafted(dossier).has(sale[1])
}

test "a run of owners who are listed apart stands where its first owner was laid" {
  dossier = dossier_of(
    ["Cy", "Vague", "Ann", "Loose", "Ben", "Known"].map(name => (name[..], Kind.gift)),
    sources: [[:linked(3, :passed_to, 5), :linked(5, :passed_to, 1)], lasted(6, "1900", "1950")],
  )
  expect listed_apart(dossier) == [
    "Vague, received as a gift at an unknown date.",
    "Ann, received as a gift at an unknown date. [1]",
    "Ben, received as a gift from the above at an unknown date. [1]",
    "Cy, received as a gift from the above at an unknown date. [1]",
    "Loose, received as a gift at an unknown date.",
  ]
}

fn check_handovers(dossier: Dossier) {
  found = worked_out(dossier)
  sections = draft(dossier, found)
  for giver in 0..dossier.clips.size {
    for taker in 0..dossier.clips.size {
      expect states_handover(sections, giver, taker) == found.hands_over(giver, taker)
    }
  }
}

test "every direct handover between owners is stated, wherever they're listed, and no other" (
  handovers: [(worlds.SmallId, worlds.SmallId); 3],
  facts: List<worlds.SmallFact>,
) {
  var dossier = dossier_of(List.filled(6, ("Owner", Kind.gift)))
  for (giver, taker) in handovers {
    add_if_it_agrees(edit dossier, :linked(giver, :passed_to, taker))
  }

  for small in facts {
    check_handovers(dossier)
    add_if_it_agrees(edit dossier, small.story_fact())
  }

  check_handovers(dossier)
}
