// Days, and the loose dates that sources give, such as "May 1912" or "before 1921".
import time
import ./network { Minute, horizon }
import ./typed_period

pub const first_year = 1000
pub const last_year = 2999
const minutes_per_day = 24 * 60

// These two days lie just outside the calendar, and stand for all the time beyond it.
pub const distant_past = 0
pub const distant_future = horizon / minutes_per_day

// This is the number that `time` gives to the last day of the year 999.
const day_zero = -354_286

pub type Day = Int where distant_past <= it <= distant_future

pub const month_names: List<Text> = [
  "January", "February", "March", "April", "May", "June", "July", "August", "September", "October",
  "November", "December",
]

pub fn day_of(year: Int, month: Int, day: Int) -> Day? {
  if year < first_year or year > last_year { return none }
  date = try time.Date.of(year, month, day)
  Day.of(date.day_number() - day_zero)
}

pub fn date_of(day: Day) -> time.Date { time.Date.from_day_number(day + day_zero) }

// A dealer can buy and sell on one day, so the reasoning is done in minutes.
pub fn first_minute(day: Day) -> Minute { day * minutes_per_day }
pub fn last_minute(day: Day) -> Minute { (day + 1) * minutes_per_day - 1 }
pub fn day_at(minute: Minute) -> Day { minute / minutes_per_day }

// A period includes both of its ends.
pub data Period { first: Day, last: Day } where first <= last

// A saved file has its dates in words, so that a person can read it.
pub Period is Shown, FromText {
  fn text(self) -> Text { @written() }
  fn read(text: Str) -> Period? { typed_period.parse_saved(text) }
}

pub const all_time = Period { first: distant_past, last: distant_future }

pub fn Period.of(first: Day, last: Day) -> Period? {
  if first <= last { Period { first, last } } else { none }
}

pub fn years(first: Int, last: Int) -> Period? {
  Period.of(try day_of(first, 1, 1), try day_of(last, 12, 31))
}

pub fn Period.has(self, day: Day) -> Bool { @first <= day <= @last }

pub fn Period.overlaps(self, other: Period) -> Bool {
  @first <= other.last and other.first <= @last
}

// The days after one and before the other.
pub fn strictly_between(after: Day, before: Day) -> Period? {
  if before - after < 2 { none } else { Period { first: after + 1, last: before - 1 } }
}

pub fn Period.shared_with(self, other: Period) -> Period? {
  Period.of(max(@first, other.first), min(@last, other.last))
}

pub fn any_has(periods: [Period], day: Day) -> Bool { periods.any(dates => dates.has(day)) }

// Takes the days of the `cuts` out of the periods, which may leave one in several pieces.
pub fn without(periods: [Period], cuts: [Period]) -> List<Period> {
  claim every day: Day {
    any_has(result, day) == (any_has(periods, day) and not any_has(cuts, day))
  }

  var pieces: List<Period> = periods
  for cut in cuts { pieces = pieces.flat_map(piece => piece.outside(cut)) }

  pieces
}

fn Period.outside(self, cut: Period) -> List<Period> {
  claim every day: Day { any_has(result, day) == (@has(day) and not cut.has(day)) }

  var pieces = List<Period>()
  if @first < cut.first {
    pieces.push(Period { first: @first, last: min(@last, cut.first - 1) })
  }

  if cut.last < @last {
    pieces.push(Period { first: max(@first, cut.last + 1), last: @last })
  }

  pieces
}

pub fn Period.has_start(self) -> Bool { @first != distant_past }
pub fn Period.has_end(self) -> Bool { @last != distant_future }

// Returns the middle day, or the only end that the period has.
pub fn Period.landmark(self) -> Day {
  if not @has_start() { @last } else if not @has_end() { @first } else { (@first + @last) / 2 }
}

pub fn day_text(day: Day) -> Text { "{date_of(day).day} {month_text(day)}" }

fn month_text(day: Day) -> Text {
  date = date_of(day)
  "{month_names[date.month - 1]} {date.year}"
}

// The first day is written as briefly as it can be without loss, so 1 January 1912 is "1912".
pub fn Period.first_text(self) -> Text {
  date = date_of(@first)
  if date.day != 1 { return day_text(@first) }
  if date.month == 1 { "{date.year}" } else { month_text(@first) }
}

pub fn Period.last_text(self) -> Text {
  date = date_of(@last)
  if date.day != time.days_in_month(date.year, date.month) { return day_text(@last) }
  if date.month == 12 { "{date.year}" } else { month_text(@last) }
}

// A period that's exactly one day, one month or one year has a name.
pub fn Period.name(self) -> Text? {
  if @first == @last { return day_text(@first) }
  date = date_of(@first)
  if self == years(date.year, date.year) { return "{date.year}" }
  if date.day == 1 and date_of(@last) == date.year_month().last_day() { return month_text(@first) }
  none
}

// Writes the period as it could be typed.
pub fn Period.written(self) -> Text {
  match (@has_start(), @has_end()) {
    (true, true) => @name() else "{@first_text()} to {@last_text()}"
    (true, false) => "{@first_text()} or later"
    (false, true) => "by {@last_text()}"
    (false, false) => "any time"
  }
}

// Writes the period to follow a verb, as in "sold between 1895 and 1921".
pub fn Period.phrase(self) -> Text {
  match (@has_start(), @has_end()) {
    (true, true) if @first == @last => "on {day_text(@first)}"
    (true, true) if @name() is some(name) => "in {name}"
    (true, true) => "between {@first_text()} and {@last_text()}"
    (true, false) => "no earlier than {@first_text()}"
    (false, true) => "by {@last_text()}"
    (false, false) => "at an unknown date"
  }
}
