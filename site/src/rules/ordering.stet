// Looks for one dating that follows every rule. Settling a network can't tell whether there is one,
// since it leaves a choice open until one side is ruled out by itself.
import ./network { Limit, Minute, Network, Rule, all_fit, fits, follows_all }

pub fn has_dating(network: Network, rules: [Rule]) -> Bool {
  proved require all_fit(rules, network.leads.size) and network.is_settled(rules)
  claim result == any times: List<Minute> { network.allows(times) and follows_all(times, rules) }

  // Going back over only the choices that gave trouble keeps this from trying every order of clips
  // that have nothing to do with it.
  (first, second) = sticking_point(network, rules) else return true
  for limit in [first, second] {
    narrowed = supposing(network, rules, limit) else continue
    if has_dating(narrowed, rules) { return true }
  }

  false
}

// Makes one choice after another, and never goes back. Returns the first that it can't make either
// way, or none if it reaches a dating.
fn sticking_point(start: Network, rules: [Rule]) -> (Limit, Limit)? {
  proved require all_fit(rules, start.leads.size) and start.is_settled(rules)
  claim if result is some((first, second)) {
    rules.has(:either(first, second))
  } else {
    any times: List<Minute> { start.allows(times) and follows_all(times, rules) }
  }

  var network = start
  loop {
    invariant network.is_as_tight_as(start) and network.is_settled(rules)

    earliest = network.earliest()
    (first, second) = broken_choice(earliest, rules) else return none

    // The side that moves things less is likelier to leave other choices alone.
    (likelier, other) = if shortfall(earliest, first) < shortfall(earliest, second) {
      (first, second)
    } else {
      (second, first)
    }

    network = supposing(network, rules, likelier)
      else supposing(network, rules, other)
      else return (first, second)
  }
}

fn broken_choice(times: [Minute], rules: [Rule]) -> (Limit, Limit)? {
  for rule in rules {
    :either(first, second) = rule else continue
    if shortfall(times, first) > 0 and shortfall(times, second) > 0 { return (first, second) }
  }

  none
}

// Says by how many minutes these times miss the limit.
fn shortfall(times: [Minute], limit: Limit) -> Int {
  times[limit.from] + limit.lead - times[limit.to]
}

fn supposing(network: Network, rules: [Rule], limit: Limit) -> Network? {
  proved require all_fit(rules, network.leads.size) and fits(limit, network.leads.size)

  network.settled([Rule.always(limit)] + rules)
}
