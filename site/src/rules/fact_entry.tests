import json
import ./dossier { Dossier }
import ./helpers { dated, dossier_of }
import ./worlds { SmallFact }

test "a fact is unchanged by going through the form" (small: SmallFact) {
  expect FactEntry.of(small.fact()).fact() == small.fact()
}

test "so is one about clips with any ids that a file can give them" (
  small: SmallFact,
  clip: Int,
  other: Int,
) {
  fact: Fact = match small.story_fact() {
    :made(dates) => :made(dates)
    :dated(_, verb, dates) => :dated(clip, verb, dates)
    :linked(_, verb, _) => :linked(clip, verb, other)
    :began_with_making(_) => :began_with_making(clip)
  }

  expect FactEntry.of(fact).fact() == fact
}

test "nothing lasts throughout a rough date" {
  expect FactEntry {
    subject: :clip(1),
    verb: "throughout",
    dates: "c. 1912",
  }.fact() fails Mistake { .. }
}

test "a file gets no date past the rules of the form" {
  verb = each(DateVerb.all)
  lead =
    each("", "c. ", "about ", "in ", "between ", "before ", "by ", "after ", "no earlier than ")
  typed = "{lead}{each("1938", "May 1938", "1930 to 1938")}{each("", " or later")}"
  saved = json.encode(dossier_of([("Ann", :gift)], [dated(1, verb, "1900")]))
  opened = json.try_decode<Dossier>(saved.replace("1900", typed)) else return
  entry = FactEntry { subject: :clip(1), verb: verb.name, dates: typed }
  expect opened.sources[0].facts == read_all([entry], opened.clips)
}
