// Two quick tests that need no network, and so stay quick along a chain of hundreds of clips.
// Either can miss what it looks for, but neither is ever wrong when it says yes. The rest of the
// page asks them through disagreement.stet.
import ./clip { Clip }
import ./dossier { position }
import ./evidence { Statement }
import ./limits { end, fact_rules, in_order, making, point_count, start, strictly_in_order }
import ./meaning { dating_size, is_allowed }
import ./network { Limit, Minute, Rule, all_fit, follows_all, horizon, is_dating, origin }

// Sees whether some date is pushed past a limit, whatever order the clips are in.
pub fn finds_clash(clips: [Clip], statements: [Statement]) -> Bool {
  claim every times: List<Minute> {
    if result { not is_allowed(times, clips, statements) }
  }

  earliest(point_count(clips), rules_but_order(clips, statements)) is none
}

// Tries one dating, in which the clips come in the order that they can first have ended.
pub fn finds_dating(clips: [Clip], statements: [Statement]) -> Bool {
  var rules = rules_but_order(clips, statements)
  loose = earliest(point_count(clips), rules) else return false
  order = by_ending(clips, statements, loose)
  for i in 1..order.size {
    (a, b) = (order[i - 1], order[i])
    if clips[a].excludes(clips[b]) { rules.push(:always(in_order(end(a), start(b)))) }
  }

  times = earliest(point_count(clips), rules) else return false
  rules.all(rule => match rule {
    :always(limit) => is_met(times, limit)
    :either(first, second) => is_met(times, first) or is_met(times, second)
  })
}

// Lists the clips of each sort by their ends in these times, but keeps together any that hand over.
fn by_ending(clips: [Clip], statements: [Statement], times: [Minute]) -> List<Size> {
  handovers = statements.filter_map(statement => {
    :linked(giver, :passed_to, taker) = statement.fact else return none
    (try position(clips, giver), try position(clips, taker))
  })

  var run_ends = List.filled_by(clips.size, at => times[end(at)])
  for (giver, taker) in handovers.sorted_by(((_, taker)) => -times[end(taker)]) {
    run_ends[giver] = run_ends[taker]
  }

  List
    .filled_by(clips.size, at => Size(at))
    .sorted_by(at => (Int(clips[at].track()), clips[at].is_temporary, run_ends[at], times[end(at)]))
}

fn is_met(times: [Minute], limit: Limit) -> Bool {
  times[limit.to] - times[limit.from] >= limit.lead
}

// These are all the rules, except that clips on one track can't overlap.
fn rules_but_order(clips: [Clip], statements: [Statement]) -> List<Rule> {
  claim all_fit(result, dating_size(clips))
  claim every times: List<Minute> {
    if is_allowed(times, clips, statements) { follows_all(times, result) }
  }

  var rules = statements.flat_map(statement => fact_rules(clips, statement.fact))
  for at in 0..clips.size {
    rules.push(:always(in_order(making, start(at))))
    rules.push(:always(strictly_in_order(start(at), end(at))))
  }

  rules
}

// Pushes each point as late as the limits force it to be. Returns none if that moves the origin.
fn earliest(size: Size, rules: [Rule]) -> List<Minute>? {
  proved require size > 0 and all_fit(rules, size)
  claim if result is some(found) { found.size == size }
  claim every times: List<Minute> {
    if is_dating(times, size) and follows_all(times, rules) { result is not none }
  }

  var found = List.filled(size, Minute(0))

  // Limits that run in a circle would go on pushing, a minute at a time.
  for _ in 0..size {
    invariant found.size == size and is_forced(found, rules)

    var has_moved = false
    for rule in rules {
      :always(limit) = rule else continue
      pushed = found[limit.from] + limit.lead
      if pushed <= found[limit.to] { continue }
      if limit.to == origin or pushed > horizon { return none }
      found[limit.to] = pushed
      has_moved = true
    }

    if not has_moved { break }
  }

  found
}

// No dating that follows the rules has any point earlier than this.
spec fn is_forced(found: [Minute], rules: [Rule]) -> Bool {
  every times: List<Minute> {
    if is_dating(times, found.size) and follows_all(times, rules) {
      every point in 0..found.size { found[point] <= times[point] }
    }
  }
}
