// The years that the timeline shows, and the playhead's place among them.
import time
import ../rules/period { Day, date_of }
import ../rules/scale { Scale }
import ./desk

// This is how long the playhead takes to cross the timeline by itself.
const crossing_ms = 24_000.0

var this_year = time.date(Clock.now()).year
var zoom: Scale? = none
var chosen_day: Day? = none
pub var is_playing = false

// The timeline stretches to reach a date that's asked for beyond the evidence.
var far_day: Day? = none

live fitted = scale.fitting(desk.dossier, @this_year)
pub live whole = if @far_day is some(far) { @fitted.reaching(far) } else { @fitted }
pub live shown = if @zoom is some(part) and @whole.includes(part) { part } else { @whole }

pub live day: Day = if @chosen_day is some(chosen) and @whole.days().has(chosen) {
  chosen
} else {
  @whole.opening_day()
}

pub fn go_to(target: Day) {
  @is_playing = false
  @chosen_day = target
  if not @whole.days().has(target) { @far_day = target }
  if not @shown.days().has(target) { @zoom = @whole.part_around(target, @shown.year_count()) }
}

pub fn step_months(months: Int) {
  date = date_of(@day).plus_months(months) else return
  days = @whole.days()
  go_to((period.day_of(date.year, date.month, date.day) else return).clamp(days.first, days.last))
}

pub fn show(part: Scale) {
  @zoom = if part == @whole { none } else { part }
}

pub fn zoom_in() { show(@whole.part_around(@day, @shown.year_count() / 2)) }
pub fn zoom_out() { show(@whole.part_around(@day, @shown.year_count() * 2 + 1)) }

pub fn play_or_pause() { @is_playing = not @is_playing }

task play {
  run while @is_playing
  restart on @shown

  days = @shown.days()
  var fraction = if days.first <= @day < days.last { @shown.middle(@day) / 100.0 } else { 0.0 }
  var last_frame = await Window.next_frame()
  while fraction < 1.0 {
    now = await Window.next_frame()

    // A hidden tab gets no frames, and the playhead shouldn't leap when it's shown again.
    fraction += min(now - last_frame, 250.0) / crossing_ms
    last_frame = now
    @chosen_day = @shown.day_at(fraction)
  }

  @is_playing = false
}

task start_afresh {
  restart on desk.open_id

  (@zoom, @chosen_day, @far_day, @is_playing) = (none, none, none, false)
}
