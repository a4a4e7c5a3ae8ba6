// Compares the page with a slow search, on dossiers with temporary clips. What it knows of those is
// written from README.md's words, and shares nothing with the page.
import ./blame
import ./chronology { Chronology }
import ./clip { Clip }
import ./dossier { Dossier, objection }
import ./helpers { worked_out }
import ./holders { Standing }
import ./limits { end, in_order, making, on_or_after, on_or_before, start }
import ./network { Limit }
import ./period { Day, first_minute }
import ./worlds { SmallFact, Tale, in_one_order }

// These are a tale's temporary keepers.
const temporary_keepers: List<Size> = [2, 3, 4]

// A dating meets all the limits, and one side of each choice. The point `moment` is any that a
// question needs, and comes after those of the clips.
pub data Puzzle { moment: Size, limits: List<Limit> = [], choices: List<(Limit, Limit)> = [] }

pub fn puzzle_of(dossier: Dossier) -> Puzzle {
  var puzzle = Puzzle { moment: 2 * dossier.clips.size + 2 }
  for a, clip in dossier.clips {
    puzzle.limits += [in_order(making, start(a)), Limit { from: start(a), to: end(a), lead: 1 }]
    for b, other in dossier.clips[..a] {
      if clip.track() == other.track() and clip.is_temporary == other.is_temporary {
        puzzle.choices.push((in_order(end(a), start(b)), in_order(end(b), start(a))))
      }
    }
  }

  unmarked = dossier.clips.map(clip => Clip { ..clip, is_temporary: false })
  for statement in dossier.statements() {
    for rule in limits.fact_rules(unmarked, statement.fact) {
      :always(limit) = rule else panic("without temporary clips, no fact is a choice")
      puzzle.limits.push(limit)
    }

    :dated(id, :seen, dates) = statement.fact else continue
    recorded = dossier.clips[id - 1]
    for at, clip in dossier.clips {
      if recorded.is_temporary or not clip.is_temporary or clip.track() != recorded.track() {
        continue
      }

      puzzle.choices.push((on_or_after(start(at), dates.first), on_or_before(end(at), dates.last)))
    }
  }

  puzzle
}

pub fn Puzzle.can(self, more: [Limit], more_choices: [(Limit, Limit)] = []) -> Bool {
  wanted = @limits + more
  var times = List.filled(@moment + 1, 0)
  for _ in 0..=@moment {
    for limit in wanted {
      times[limit.to] = max(times[limit.to], times[limit.from] + limit.lead)
    }
  }

  if times[0] != 0 or wanted.any(limit => misses(times, limit)) { return false }
  (a, b) = (@choices + more_choices).first_where(((a, b)) => misses(times, a) and misses(times, b))
    else return true
  @can(more + [a], more_choices) or @can(more + [b], more_choices)
}

fn misses(times: [Int], limit: Limit) -> Bool { times[limit.to] - times[limit.from] < limit.lead }

// Tries each tour of the temporary clips that begins like this one, to see if it can span the day.
pub fn Puzzle.can_be_away(self, temporary: [Size], day: Day, tour: [Size] = []) -> Bool {
  if tour is [first, ..] {
    var wanted: List<Limit> = [
      on_or_before(start(first), day - 1),
      on_or_after(end(tour[tour.size - 1]), day + 1),
    ]
    for i in 1..tour.size {
      wanted += [
        in_order(end(tour[i - 1]), start(tour[i])),
        in_order(start(tour[i]), end(tour[i - 1])),
      ]
    }

    if @can(wanted) { return true }
  }

  temporary.any(next => not tour.has(next) and @can_be_away(temporary, day, tour + [next]))
}

// Adds that there's a moment that no temporary clip includes, within the day or just before it.
pub fn Puzzle.at_home(self, temporary: [Size], day: Day) -> Puzzle {
  moment = @moment
  that_day = [Limit { from: 0, to: moment, lead: first_minute(day) - 1 }, on_or_before(moment, day)]
  apart =
    temporary.map(at => (in_order(end(at), moment), Limit { from: moment, to: start(at), lead: 1 }))
  Puzzle { moment, limits: @limits + that_day, choices: @choices + apart }
}

fn Puzzle.can_be_home(self, day: Day, more: [Limit]) -> Bool {
  @at_home(temporary_keepers, day).can(more)
}

pub fn Puzzle.can_miss(self, at: Size, day: Day) -> Bool {
  @can([on_or_after(start(at), day + 1)]) or @can([on_or_before(end(at), day - 1)])
}

// Before the making, a day is accounted for if a keeper will begin with that.
fn Puzzle.can_be_unheld(self, day: Day) -> Bool {
  keepers: List<Size> = [0, 1, 2, 3, 4]
  @can(
    keepers.map(at => Limit { from: making, to: start(at), lead: 1 })
      + [on_or_after(making, day + 1)]
  )
    or @can(
      [on_or_before(making, day)],
      keepers.map(at => (on_or_after(start(at), day + 1), on_or_before(end(at), day - 1))),
    )
}

fn Puzzle.standing(self, at: Size, day: Day) -> Standing {
  in_spell = [on_or_before(start(at), day), on_or_after(end(at), day)]
  is_home = not temporary_keepers.has(at)
  if not (if is_home { @can_be_home(day, in_spell) } else { @can(in_spell) }) { return :ruled_out }
  if @can_miss(at, day) or (is_home and @can_be_away(temporary_keepers, day)) {
    :possible
  } else {
    :certain
  }
}

pub fn Puzzle.has_no_open_order(self, found: Chronology) -> Bool {
  @choices.all(((a, b)) => found.network.implies(a) or found.network.implies(b))
}

test "the playhead agrees with a search, or while an order is open says only 'possible'" (
  tale: Tale,
  is_ordered: Bool,
) {
  var dossier = tale.dossier()
  if is_ordered {
    dossier = in_one_order(dossier, [(1, 2), (3, 4), (3, 5), (4, 5)])
  }

  (found, puzzle) = (worked_out(dossier), puzzle_of(dossier))
  is_exact = puzzle.has_no_open_order(found)
  for day in 1..=10 {
    shown = holders.on_day(found, :custody, day)
    for at in 0..5 {
      truth = puzzle.standing(at, day)
      if shown.possible.has(at) and not is_exact { continue }
      expect shown.certain.has(at) == (truth == :certain)
      expect shown.possible.has(at) == (truth == :possible)
    }

    away_from =
      [Size(0), 1].filter(at => not puzzle.can_miss(at, day) and not puzzle.can_be_home(day, []))
    expect shown.away_from.all(at => away_from.has(at))
    if is_exact { expect shown.away_from == away_from }
    if is_exact or not shown.is_in_gap { expect shown.is_in_gap == puzzle.can_be_unheld(day) }
  }
}

test "a fact is reported as a contradiction just if the search finds no dating" (
  tale: Tale,
  small: SmallFact,
) {
  var dossier = tale.dossier()
  if objection(dossier.clips, small.fact()) is none {
    _ = dossier.add_source("Last", "", [small.fact()])
  }

  named = blame.contradiction(dossier.clips, dossier.statements())
  expect (named is none) == puzzle_of(dossier).can([])
}
