import ./helpers { dates, day }
import ./sample

test "the sample's years fit with a margin, and run on to the present" {
  expect fitting(sample.ferry(), 2074) == Scale { first: 1867, last: 2081 }
  expect fitting(sample.ferry(), 2026) == Scale { first: 1869, last: 2031 }
}

test "ticks fall on round years, or on months when there's room" {
  expect Scale { first: 1893, last: 1921 }.ticks().map(tick => tick.label)
    == ["1895", "1900", "1905", "1910", "1915", "1920"]
  expect Scale { first: 1895, last: 1895 }.ticks().map(tick => tick.label)
    == ["1895", "Mar", "May", "Jul", "Sep", "Nov"]
}

test "a period covers the whole of its last day" {
  scale = Scale { first: 1901, last: 1902 }
  expect (scale.left(dates("1902")), scale.width(dates("1902"))) == (50.0, 50.0)
  expect (scale.day_at(-0.2), scale.day_at(1.2)) == (day("1 Jan 1901"), day("31 Dec 1902"))
}

test "zooming keeps a day in view, and pointing at it finds it" (target: Day, count: u8) {
  whole = Scale { first: first_year, last: last_year }
  if not whole.days().has(target) { return }
  part = whole.part_around(target, count)
  expect part.day_at(part.middle(target) / 100.0) == target
}
