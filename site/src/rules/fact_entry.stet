// A fact as it stands in a form, where it may be half filled in.
import ./clip { Clip }
import ./dossier { objection }
import ./evidence { DateVerb, Fact, LinkVerb }
import ./period { Period }
import ./typed_period

// A fact about the painting itself says when it was made.
pub type Subject = painting | clip(id: Int)

// This is the value of its option in a select.
pub Subject is Shown, FromText {
  fn text(self) -> Text {
    match self {
      :painting => "painting"
      :clip(id) => "{id}"
    }
  }

  fn read(text: Str) -> Subject? {
    if text == "painting" { :painting } else { :clip(try text.to_int()) }
  }
}

pub data Mistake { message: Text }

// This verb takes neither a date nor another clip.
pub const making_verb = "began_with_making"

// `verb` is the name of a DateVerb or of a LinkVerb, or else `making_verb`.
pub data FactEntry {
  subject: Subject? = none,
  verb: Text = "seen",
  dates: Text = "",
  other: Int? = none,
}

pub fn FactEntry.of(fact: Fact) -> FactEntry {
  match fact {
    :made(dates) => FactEntry { subject: :painting, dates: dates.written() }
    :dated(clip, verb, dates) => FactEntry {
      subject: :clip(clip),
      verb: verb.name,
      dates: dates.written(),
    }
    :linked(clip, verb, other) => FactEntry { subject: :clip(clip), verb: verb.name, other }
    :began_with_making(clip) => FactEntry { subject: :clip(clip), verb: making_verb }
  }
}

pub fn FactEntry.link_verb(self) -> LinkVerb? {
  if @subject == :painting { none } else { LinkVerb.from_name(@verb) }
}

fn FactEntry.fact(self) -> Fact {
  subject = @subject else fail Mistake { message: "Choose what this fact is about." }
  :clip(clip) = subject else return :made(read_dates(@dates))
  if @verb == making_verb { return :began_with_making(clip) }
  if @link_verb() is some(verb) {
    return :linked(clip, verb, @other else fail Mistake { message: "Choose the other clip." })
  }

  verb = DateVerb.from_name(@verb) else panic("the form has no other verbs")

  // Widening a date is cautious for any other verb, but here it would add years of certainty.
  if verb == :throughout and typed_period.parse_exact(@dates) is none {
    fail Mistake { message: "For this, write definite dates, such as 1912 or 1910 to 1914." }
  }

  :dated(clip, verb, read_dates(@dates))
}

pub fn read_dates(typed: Str) -> Period {
  typed_period.parse(typed) else fail Mistake {
    message: "Write a date such as 1912, 14 May 1912, 1910 to 1914, before 1921 or c. 1912.",
  }
}

// Each row is just as the form first showed one of these facts.
pub spec fn are_untouched(entries: [FactEntry], facts: [Fact]) -> Bool {
  every entry in entries {
    any fact in facts { FactEntry.of(fact) returns _ and FactEntry.of(fact) == entry }
  }
}

// Passes over any row that's still empty. A row that shows a fact `on_file` isn't read again, so
// that removing one fact can't alter the others.
pub fn read_all(entries: [FactEntry], clips: [Clip], on_file: [Fact] = []) -> List<Fact> {
  claim if succeeds and are_untouched(entries, on_file) {
    every fact in result { on_file.has(fact) }
  }

  entries.filter(entry => entry != FactEntry {}).map(entry => {
    fact = on_file.first_where(kept => FactEntry.of(kept) == entry) else entry.fact()
    if objection(clips, fact) is some(refusal) { fail Mistake { message: refusal.message } }
    fact
  })
}

pub fn FactEntry.mistake(self, clips: [Clip]) -> Text? {
  _ = read_all([self], clips) catch mistake { return mistake.message }
  none
}
