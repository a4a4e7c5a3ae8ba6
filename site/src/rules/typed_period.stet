// Reads a date as a researcher would type it.
import time
import unicode
import ./period { Period, day_of, distant_future, distant_past, month_names }

// "c. 1912" is taken to mean this many years either side.
const circa_years = 5

type Qualifier = at_latest | at_earliest | roughly

const prefixes: List<(Text, Qualifier)> = [
  ("by ", :at_latest), ("before ", :at_latest), ("no later than ", :at_latest),
  ("after ", :at_earliest), ("no earlier than ", :at_earliest),
  ("c ", :roughly), ("ca ", :roughly), ("circa ", :roughly), ("about ", :roughly),
]

const suffixes: List<(Text, Qualifier)> = [(" or earlier", :at_latest), (" or later", :at_earliest)]

pub fn parse(typed: Str) -> Period? {
  text = tidied(typed)
  for (prefix, qualifier) in prefixes {
    if text.strip_prefix(prefix) is some(rest) { return widened(try parse_range(rest), qualifier) }
  }

  for (suffix, qualifier) in suffixes {
    if text.strip_suffix(suffix) is some(rest) { return widened(try parse_range(rest), qualifier) }
  }

  parse_range(
    text.strip_prefix("between ")
      else text.strip_prefix("in ")
      else text.strip_prefix("on ")
      else text
  )
}

// Reads only a date or a range, with no word such as "before" or "about".
pub fn parse_exact(typed: Str) -> Period? { parse_range(tidied(typed)) }

// A file's dates are read without their verbs, and "c. 1912" isn't safe after every verb. So one
// that has both ends has to be exact.
pub fn parse_saved(text: Str) -> Period? {
  dates = try parse(text)
  if dates.has_start() and dates.has_end() { parse_exact(text) } else { dates }
}

fn tidied(typed: Str) -> Text {
  var text = unicode.lower(typed)
  for dash in ["–", "—", " and "] { text = text.replace(dash, " to ") }
  for mark in [".", ",", "\u{a0}"] { text = text.replace(mark, " ") }
  text.words().list().join(" ")
}

// "Before 1921" includes 1921 itself, since a sale before a will can be in the will's own year.
// The wider reading can never make something look more certain than it is.
fn widened(dates: Period, qualifier: Qualifier) -> Period? {
  match qualifier {
    :at_latest => Period.of(distant_past, dates.last)
    :at_earliest => Period.of(dates.first, distant_future)
    :roughly => period.years(
      period.date_of(dates.first).year - circa_years,
      period.date_of(dates.last).year + circa_years,
    )
  }
}

fn parse_range(text: Str) -> Period? {
  if parse_date(text) is some(date) { return date }
  (from, to) = if text.contains(" to ") { text.cut_text(" to ") } else { text.cut('-') }
  first = try parse_date(from.trim())
  last = try parse_date((try to).trim())
  Period.of(first.first, last.last)
}

// A date with two readings is refused. 3/4/1912 is a different day in different countries, and
// 1910-12 could be one month or three years.
fn parse_date(text: Str) -> Period? {
  match text.words().list() {
    [word] => match word.split('-').list() {
      [year] => period.years(try number(year), try number(year))
      [year, month, day] => one_day(try number(year), try number(month), try number(day))
      else => none
    }
    [month, year] => whole_month(try number(year), try month_named(month))
    [one, other, year] => {
      (day, month) = if month_named(one) is none { (one, other) } else { (other, one) }
      one_day(try number(year), try month_named(month), try number(day))
    }
    else => none
  }
}

fn number(word: Str) -> Int? { word.parse_digits(10) }

fn month_named(word: Str) -> Int? {
  if word.size < 3 { return none }
  (try month_names.find_where(name => name.lower_ascii().starts_with(word))) + 1
}

fn whole_month(year: Int, month: Int) -> Period? {
  first = try day_of(year, month, 1)
  Period.of(first, try day_of(year, month, time.days_in_month(year, month)))
}

fn one_day(year: Int, month: Int, day: Int) -> Period? {
  found = try day_of(year, month, day)
  Period.of(found, found)
}
