// Maps days to positions across the timeline, which always shows whole years.
import ./dossier { Dossier }
import ./period { Day, Period, date_of, first_year, last_year }

const most_ticks = 10
const years_when_empty = 175

pub data Scale { first: Int, last: Int } where first_year <= first <= last <= last_year

// Slides the years back inside the calendar if they hang over its edge.
fn starting_at(first: Int, count: Int) -> Scale {
  years = count.clamp(1, last_year - first_year + 1)
  start = first.clamp(first_year, last_year - years + 1)
  Scale { first: start, last: start + years - 1 }
}

// The years run up to the present, as a provenance has to.
// Sources that are set aside count too, so that the timeline holds still when one is switched.
pub fn fitting(dossier: Dossier, this_year: Int) -> Scale {
  var years = List<Int>()
  for fact in dossier.sources.flat_map(source => source.facts) {
    dates = fact.dates() else continue
    if dates.has_start() { years.push(date_of(dates.first).year) }
    if dates.has_end() { years.push(date_of(dates.last).year) }
  }

  (first, last) =
    (years.min() else (this_year - years_when_empty), max(years.max() else 0, this_year))
  margin = (last - first) / 40 + 2
  starting_at(first - margin, last - first + 1 + 2 * margin)
}

pub fn Scale.year_count(self) -> Int { @last - @first + 1 }

pub fn Scale.days(self) -> Period {
  period.years(@first, @last) else panic("a scale is in the calendar")
}

pub fn Scale.includes(self, part: Scale) -> Bool { @first <= part.first and part.last <= @last }

pub fn Scale.reaching(self, day: Day) -> Scale {
  year = date_of(day).year
  Scale { first: min(@first, year), last: max(@last, year) }
}

// This is where the playhead waits until it's first moved.
pub fn Scale.opening_day(self) -> Day {
  starting_at(@first + @year_count() * 2 / 11, 1).days().first
}

// Returns a part of this scale, as nearly centered on the day as it can be.
pub fn Scale.part_around(self, day: Day, year_count: Int) -> Scale {
  count = year_count.clamp(1, @year_count())
  starting_at((date_of(day).year - count / 2).clamp(@first, @last - count + 1), count)
}

// Gives where a day begins, in percent. One that's out of view is put a little past the edge.
fn Scale.offset(self, day: Int) -> F64 {
  days = @days()
  (100.0 * F64(day - days.first) / F64(days.last + 1 - days.first)).clamp(-5.0, 105.0)
}

pub fn Scale.left(self, dates: Period) -> F64 { @offset(dates.first) }
pub fn Scale.width(self, dates: Period) -> F64 { @offset(dates.last + 1) - @offset(dates.first) }
pub fn Scale.middle(self, day: Day) -> F64 { (@offset(day) + @offset(day + 1)) / 2.0 }

pub fn Scale.day_at(self, fraction: F64) -> Day {
  days = @days()
  count = days.last + 1 - days.first
  days.first + (fraction * F64(count)).floor().to_int_clamped(0, count - 1)
}

pub data Tick { label: Text, left: F64 }

pub fn Scale.ticks(self) -> List<Tick> {
  months = 12 * @year_count()
  steps = [2, 3, 6, 12, 24, 60, 120, 240, 600, 1200]
  step = steps.first_where(it => months <= it * most_ticks) else 2400
  var ticks = List<Tick>()
  for index in (12 * @first).ceil_div(step)..(12 * (@last + 1)).ceil_div(step) {
    (year, month) = (index * step / 12, index * step % 12)
    day = period.day_of(year, month + 1, 1) else panic("a scale is in the calendar")
    label = if month == 0 { "{year}" } else { "{period.month_names[month].first_bytes(3)}" }
    ticks.push(Tick { label, left: @offset(day) })
  }

  ticks
}
