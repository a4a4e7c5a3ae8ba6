import ./worlds { SmallFact }

test "a fact is unchanged by a trip through the form" (small: SmallFact) {
  expect FactEntry.of(small.fact()).fact() == small.fact()
}

test "so is one about clips with any ids that a file can give them" (
  small: SmallFact,
  clip: Int,
  other: Int,
) {
  fact: Fact = match small.story_fact() {
    :made(dates) => :made(dates)
    :dated(_, verb, dates) => :dated(clip, verb, dates)
    :linked(_, verb, _) => :linked(clip, verb, other)
  }

  expect FactEntry.of(fact).fact() == fact
}

test "nothing lasts throughout a rough date" {
  expect FactEntry {
    subject: :clip(1),
    verb: "throughout",
    dates: "c. 1912",
  }.fact() fails Mistake { .. }
}
