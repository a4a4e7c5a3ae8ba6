import json

fn days(typed: Str) -> Text {
  dates = parse(typed) else return "refused"
  first = if dates.has_start() { "{period.date_of(dates.first)}" } else { "" }
  last = if dates.has_end() { "{period.date_of(dates.last)}" } else { "" }
  "{first}..{last}"
}

test "a date is read as loosely as it was written" {
  expect days("1912") == "1912-01-01..1912-12-31"
  expect days(" Feb. 1912 ") == "1912-02-01..1912-02-29"
  expect days("february 1900") == "1900-02-01..1900-02-28"
  for typed in ["14 May 1912", "May 14, 1912", "1912-05-14", "on 14 may 1912"] {
    expect days(typed) == "1912-05-14..1912-05-14"
  }
}

test "ranges and open ends are read" {
  for typed in ["1910-1914", "1910 – 1914", "1910 to 1914", "between 1910 and 1914"] {
    expect days(typed) == "1910-01-01..1914-12-31"
  }

  expect days("May 1910 - 3 June 1914") == "1910-05-01..1914-06-03"
  expect days("before 1921") == "..1921-12-31"
  expect days("after May 1895") == "1895-05-01.."
  expect days("c.1912") == "1907-01-01..1917-12-31"
}

test "a date that's impossible or has two readings is refused" {
  typed = each(
    "",
    "soon",
    "192",
    "3000",
    "30 February 1912",
    "1914 to 1910",
    "3/4/1912",
    "3.4.1912",
    "1910-12",
    "ju 1912",
    "before",
    "1912-13-01",
    "99999999999999999999999",
    "1912 to",
  )
  expect days(typed) == "refused"
}

test "the calendar fills the days between the distant past and future" {
  expect parse("1000 to 2999") == Period { first: distant_past + 1, last: distant_future - 1 }
}

test "a period is worded to follow a verb" {
  (typed, phrase) = each(
    ("1912-05-01", "on 1 May 1912"),
    ("Jan 1912", "in January 1912"),
    ("1912", "in 1912"),
    ("1 May 1895 to 31 Dec 1921", "between May 1895 and 1921"),
    ("after 2 May 1895", "no earlier than 2 May 1895"),
    ("before 1921", "by 1921"),
  )
  expect parse(typed)?.phrase() == phrase
}

test "a period that's written out reads back the same" (dates: Period) {
  // Nobody can type a period that has no day of the calendar as an end.
  if dates == period.all_time or dates.last == distant_past or dates.first == distant_future {
    return
  }

  expect parse(dates.written()) == dates
  expect parse(dates.phrase()) == dates
  expect json.try_decode<Period>(json.encode(dates)) == dates
}
