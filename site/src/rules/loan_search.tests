// Compares each loan's town and lender with a slow search, which tries one day after another. It's
// written from README.md's words.
import ./absence_search { Puzzle, puzzle_of }
import ./clip { Clip }
import ./dossier { Dossier }
import ./evidence { DateVerb, Fact, LinkVerb }
import ./helpers { dossier_of, worked_out }
import ./limits { end, on_or_after, on_or_before, start, strictly_in_order }
import ./loans
import ./note_checks { check_notes, refiled }
import ./period { Day, Period }
import ./provenance
import ./worlds { SmallCount, SmallDay, add_if_it_agrees, in_one_order }

// These are positions, and each clip's id is one more.
const owners: List<Size> = [0, 1]
const towns: List<Size> = [2, 3]
const long_loan = 4
const shows: List<Size> = [5, 6]
const venues: List<Size> = [7, 8]

type AnyClip = Int where 1 <= it <= 9
type Loan = Int where 5 <= it <= 7
type TemporaryId = Int where 6 <= it <= 9

// The later cases make loans at home, short spells, and shows with their towns come up more often.
type Event =
  | dated(AnyClip, DateVerb, SmallDay, SmallDay)
  | linked(AnyClip, LinkVerb, AnyClip)
  | at_home(Loan)
  | lasted(AnyClip, SmallDay, SmallDay)
  | short_spell(TemporaryId, SmallDay, is_overnight: Bool)
  | shown_in(is_second_show: Bool, is_second_venue: Bool)

// Facts use the days from 11 to 19, and the search tries enough on either side for a tour.
const days_tried: List<Day> = List.filled_by(15, i => Day(8 + i))

fn days(a: Int, b: Int) -> Period { Period { first: 10 + min(a, b), last: 10 + max(a, b) } }

fn spell(id: Int, a: Int, b: Int) -> List<Fact> {
  [:dated(id, :began, days(min(a, b), min(a, b))), :dated(id, :ended, days(max(a, b), max(a, b)))]
}

fn Event.facts(self) -> List<Fact> {
  match self {
    :dated(id, verb, a, b) => [:dated(id, verb, days(a, b))]
    :linked(id, verb, other) => [:linked(id, verb, other)]
    :at_home(id) => [:linked(id, :within, 1), :linked(id, :within, 3)]
    :lasted(id, a, b) => spell(id, a, b)
    :short_spell(id, day, is_overnight) =>
      spell(id, day, min(day + if is_overnight { 1 } else { 3 }, 9))
    :shown_in(is_second_show, is_second_venue) => {
      (show, venue) = (6 + Int(is_second_show), 8 + Int(is_second_venue))
      [:linked(venue, :began_with, show), :linked(venue, :ended_with, show)]
    }
  }
}

fn dossier_with(events: [Event]) -> Dossier {
  var dossier = dossier_of(
    [("Ann", :gift), ("Ben", :gift), ("Basel", :location), ("Kent", :location), ("Museum", :loan)],
    temporary: [("Tate", :loan), ("Louvre", :loan), ("London", :location), ("Paris", :location)],
  )
  for fact in events.flat_map(event => event.facts()) { add_if_it_agrees(edit dossier, fact) }
  dossier
}

fn during(puzzle: Puzzle, loan: Size, day: Day) -> Puzzle {
  in_spell = [on_or_before(start(loan), day), on_or_after(end(loan), day)]
  Puzzle { ..puzzle, limits: puzzle.limits + in_spell }
}

fn has_every_day_of(puzzle: Puzzle, at: Size, loan: Size) -> Bool {
  days_tried.all(day => not during(puzzle, loan, day).can_miss(at, day))
}

fn can_leave_town(puzzle: Puzzle, loan: Size) -> Bool {
  days_tried.any(day => {
    lent = during(puzzle, loan, day)
    (if loan == long_loan { lent.at_home(shows, day) } else { lent }).can_be_away(venues, day)
  })
}

test "a loan's town and lender fit, and while no order is open they're just what a search finds" (
  events: List<Event>,
  is_ordered: Bool,
) {
  set_time_limit(120s)
  var dossier = dossier_with(events)
  if is_ordered {
    dossier = in_one_order(dossier, [(1, 2), (3, 4), (6, 7), (8, 9)])
  }

  (found, puzzle) = (worked_out(dossier), puzzle_of(dossier))
  for line in provenance.draft(dossier, found).flat_map(section => section.lines) {
    loan = line.clip else continue
    if owners.has(loan) { continue }
    lenders = owners.filter(at => has_every_day_of(puzzle, at, loan))
    visited = venues.filter(at => has_every_day_of(puzzle, at, loan))
    homes =
      towns.filter(at => has_every_day_of(puzzle, at, loan) and not can_leave_town(puzzle, loan))
    if line.lender is some(at) { expect lenders.has(at) }
    if line.town is some(at) { expect (visited + homes).has(at) }
    if puzzle.has_no_open_order(found) {
      places = if visited.is_empty() { homes } else { visited }
      expect line.lender == if lenders.size == 1 { lenders.first() } else { none }
      expect line.town == if places.size == 1 { places.first() } else { none }
    }
  }
}

test "a loan's sources bear out its town and its lender, and none that was added can be spared" (
  events: List<Event>,
  per_source: SmallCount,
) {
  check_notes(refiled(dossier_with(events), per_source))
}

// The clips are two owners, a loan, a temporary loan, a seizure and a temporary seizure.
fn with_seizures(facts: [worlds.SmallFact]) -> Dossier {
  var dossier = dossier_of(
    [("Ann", :gift), ("Ben", :gift), ("Museum", :loan), ("Army", :seizure)],
    temporary: [("Tate", :loan), ("Police", :seizure)],
    sources: [[:linked(3, :within, 2), :linked(5, :within, 2)]],
  )
  for small in facts { add_if_it_agrees(edit dossier, small.fact()) }
  dossier
}

fn is_no_later(puzzle: Puzzle, a: Size, b: Size) -> Bool {
  not puzzle.can([strictly_in_order(b, a)])
}

test "a lender is named only if each seizure began after the loan, or is known to be in the past" (
  facts: List<worlds.SmallFact>,
  orders: [Bool; 3],
) {
  var dossier = with_seizures(facts)
  for i, (a, b) in [(1, 2), (3, 4), (5, 6)] {
    dossier = in_one_order(dossier, [if orders[i] { (a, b) } else { (b, a) }])
  }

  (found, puzzle) = (worked_out(dossier), puzzle_of(dossier))
  var unseized = copy dossier
  for id in [4, 6] {
    unseized.replace_clip(Clip { ..dossier.clips[id - 1], kind: :storage })
  }

  for line in provenance.draft(dossier, found).flat_map(section => section.lines) {
    loan = line.clip else continue
    if dossier.clips[loan].kind != :loan { continue }
    owner = loans.lender(worked_out(unseized), loan) else {
      expect line.lender is none
      continue
    }

    is_clear = [3, 5].all(
      seizure => is_no_later(puzzle, end(loan), start(seizure))
        or (is_no_later(puzzle, start(seizure), start(owner))
          and is_no_later(puzzle, end(seizure), start(loan)))
    )
    if line.lender is some(at) { expect at == owner and is_clear }
    if puzzle.has_no_open_order(found) { expect (line.lender is not none) == is_clear }
    expect line.text.contains("lent by") == (line.lender is not none)
  }
}
