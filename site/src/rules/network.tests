fn limit(from: Size, to: Size, lead: Lead) -> Limit { Limit { from, to, lead } }

test "a date is passed along a chain in both directions" {
  rules: List<Rule> = [
    :always(limit(2, 3, 5)),
    :always(limit(1, 2, 1)),
    :always(limit(origin, 1, 100)),
    :always(limit(3, origin, -200)),
  ]
  network = Network(4).settled(rules) else panic("these agree")
  expect network.leads[origin] == [0, 100, 101, 106]
  expect network.leads.map(row => -row[origin]) == [0, 194, 195, 200]
}

test "a circle is a contradiction only if it takes time" {
  expect Network(3).settled([:always(limit(1, 2, 0)), :always(limit(2, 1, 0))]) is not none
  expect Network(3).settled([:always(limit(1, 2, 1)), :always(limit(2, 1, 0))]) is none
}

test "a choice is made once one side of it is ruled out, and not before" {
  choice = Rule.either(limit(1, 2, 10), limit(2, 1, 10))
  undecided = Network(3).settled([choice]) else panic("this agrees")
  expect not undecided.implies(limit(2, 1, 10))
  decided = Network(3).settled([choice, :always(limit(2, 1, 0))]) else panic("these agree")
  expect decided.implies(limit(2, 1, 10))
}
