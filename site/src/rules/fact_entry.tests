import ./worlds { SmallFact }

test "a fact is unchanged by a trip through the form" (small: SmallFact) {
  expect FactEntry.of(small.fact()).fact() == small.fact()
}
