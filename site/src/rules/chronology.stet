// Works out what follows from the evidence. Clips are named here by their positions in the list.
import ./clip { Clip, Sort, Track }
import ./evidence { Statement }
import ./limits { end, in_order, making, start }
import ./meaning { dating_size, is_allowed }
import ./network { Minute, Network }
import ./ordering
import ./period { Day, Period, day_at }

// The days on which a clip may have begun, and those on which it may have ended.
pub data Span { start: Period, end: Period }

pub fn Span.certain(self) -> Period? {
  claim every day: Day {
    (result is some(dates) and dates.has(day)) == (@start.last <= day <= @end.first)
  }

  Period.of(@start.last, @end.first)
}

pub fn Span.possible(self) -> Period { Period { first: @start.first, last: @end.last } }

pub type Chronology {
  pub readonly clips: List<Clip>,
  pub readonly statements: List<Statement>,
  pub readonly network: Network,
}
  claim @network.leads.size == dating_size(@clips)

// The network leaves some choices open, so it allows more datings than the evidence does.
pub spec fn Chronology.allows(self, times: [Minute]) -> Bool {
  @network.allows(times) and is_allowed(times, @clips, @statements)
}

// Returns none if the evidence contradicts itself.
pub fn work_out(clips: [Clip], statements: [Statement]) -> Chronology? {
  claim if result is some(found) { found.clips == clips and found.statements == statements }

  // No contradiction goes unnoticed, so what's said of every allowed dating is said of at least
  // one.
  claim if result is not none {
    any times: List<Minute> { is_allowed(times, clips, statements) }
  }

  claim every times: List<Minute> {
    if is_allowed(times, clips, statements) {
      result is some(found) and found.network.allows(times)
    }
  }

  // The answer is the loosest network that respects the evidence.
  claim if result is some(found) { limits.respects(found.network, clips, statements) }
  claim every other: Network {
    if other.leads.size == dating_size(clips) and limits.respects(other, clips, statements) {
      if result is some(found) { other.is_as_tight_as(found.network) }
    }
  }

  rules = limits.rules(clips, statements)
  settled = try Network(limits.point_count(clips)).settled(rules)
  if not ordering.has_dating(settled, rules) { return none }
  Chronology { clips, statements, network: settled }
}

pub fn Chronology.span(self, at: Size) -> Span {
  require at < @clips.size
  claim every times: List<Minute> {
    if @network.allows(times) {
      result.start.has(day_at(meaning.start(times, at)))
        and result.end.has(day_at(meaning.end(times, at)))
    }
  }

  Span { start: @range(start(at)), end: @range(end(at)) }
}

pub fn Chronology.made(self) -> Period {
  claim every times: List<Minute> {
    if @network.allows(times) { result.has(day_at(meaning.made(times))) }
  }

  @range(making)
}

fn Chronology.range(self, point: Size) -> Period {
  Period {
    first: day_at(@network.earliest_minute(point)),
    last: day_at(@network.latest_minute(point)),
  }
}

// Lists in order the days at which some edge's range begins or ends.
pub fn Chronology.milestones(self) -> List<Day> {
  var days = List<Day>()
  for point in 1..@network.leads.size {
    range = @range(point)
    if range.has_start() { days.push(range.first) }
    if range.has_end() { days.push(range.last) }
  }

  days.sorted()
}

pub fn Chronology.comes_before(self, a: Size, b: Size) -> Bool {
  claim every times: List<Minute> {
    if result and @network.allows(times) { meaning.are_linked(times, a, :before, b) }
  }

  @network.implies(in_order(end(a), start(b)))
}

pub fn Chronology.hands_over(self, a: Size, b: Size) -> Bool {
  claim every times: List<Minute> {
    if result and @network.allows(times) { meaning.are_linked(times, a, :passed_to, b) }
  }

  @comes_before(a, b) and @network.implies(in_order(start(b), end(a)))
}

// The evidence may say this directly, or through links.
pub fn Chronology.begins_with_making(self, at: Size) -> Bool {
  claim every times: List<Minute> {
    if result and @network.allows(times) { meaning.start(times, at) == meaning.made(times) }
  }

  @network.implies(in_order(making, start(at))) and @network.implies(in_order(start(at), making))
}

pub fn Chronology.on_track(self, track: Track) -> List<Size> {
  claim every at in result { at < @clips.size and @clips[at].track() == track }
  claim every at in 0..@clips.size {
    if @clips[at].track() == track { result.count_of(at) == 1 }
  }

  List.filled_by(@clips.size, at => Size(at)).filter(at => @clips[at].track() == track)
}

pub fn Chronology.of_sort(self, track: Track, sort: Sort) -> List<Size> {
  claim every at in result {
    at < @clips.size and @clips[at].track() == track and @clips[at].sort() == sort
  }

  claim every at in 0..@clips.size {
    if @clips[at].track() == track and @clips[at].sort() == sort { result.count_of(at) == 1 }
  }

  @on_track(track).filter(at => @clips[at].sort() == sort)
}

// Finds the clip of the same sort that's known to follow this one directly on its track.
pub fn Chronology.successor(self, at: Size) -> Size? {
  clip = @clips[at]
  @of_sort(clip.track(), clip.sort()).first_where(other => @hands_over(at, other))
}

// Whether some clip on its track is known to come before this one, directly or not.
pub fn Chronology.follows_another(self, at: Size) -> Bool {
  require at < @clips.size

  @on_track(@clips[at].track()).any(other => @comes_before(other, at))
}

pub spec fn encloses(wide: Period, narrow: Period) -> Bool {
  wide.first <= narrow.first and narrow.last <= wide.last
}

pub proof fn less_evidence_never_narrows(
  clips: [Clip],
  more: [Statement],
  less: [Statement],
  at: Size,
) {
  require at < clips.size and every statement in less { more.has(statement) }
  claim if work_out(clips, more) is some(before) {
    work_out(clips, less) is some(after)
      and encloses(after.span(at).start, before.span(at).start)
      and encloses(after.span(at).end, before.span(at).end)
  }
}
