import ./worlds { SmallFact }

test "a fact is unchanged by a trip through the form" (small: SmallFact) {
  expect FactEntry.of(small.fact()).fact() == small.fact()
}

test "nothing lasts throughout a rough date" {
  expect FactEntry { subject: 1, verb: "throughout", dates: "c. 1912" }.fact() fails Mistake { .. }
}
