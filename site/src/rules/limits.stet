// Turns clips and facts into rules for a network.
import ./clip { Clip, Track }
import ./dossier { position }
import ./evidence { DateVerb, Fact, LinkVerb, Statement }
import ./meaning { dating_size, end_point, start_point }
import ./network {
  Limit, Minute, Network, Rule, all_fit, fits, follows_all, is_dating, meets, origin,
}
import ./period { Day, Period, day_at, first_minute, last_minute }

// This point is when the painting was made. Each clip has two more. Claims have their own names for
// these numbers, and meaning.stet says why.
pub const making = 1

pub fn point_count(clips: [Clip]) -> Size { 2 * clips.size + 2 }
pub fn start(at: Size) -> Size { 2 * at + 2 }
pub fn end(at: Size) -> Size { 2 * at + 3 }

pub fn on_or_after(point: Size, day: Day) -> Limit {
  Limit { from: origin, to: point, lead: first_minute(day) }
}

pub fn on_or_before(point: Size, day: Day) -> Limit {
  Limit { from: point, to: origin, lead: -last_minute(day) }
}

pub fn in_order(from: Size, to: Size) -> Limit { Limit { from, to, lead: 0 } }
pub fn strictly_in_order(from: Size, to: Size) -> Limit { Limit { from, to, lead: 1 } }

// Links or dates can show this, and one edge may rest on a link while the other rests on dates.
pub fn shows_days_within(network: Network, inner: Size, outer: Size) -> Bool {
  claim every times: List<Minute> {
    if result and network.allows(times) { meaning.has_days_within(times, inner, outer) }
  }

  is_on_no_later_day(network, start(outer), start(inner))
    and is_on_no_later_day(network, end(inner), end(outer))
}

fn is_on_no_later_day(network: Network, a: Size, b: Size) -> Bool {
  network.implies(in_order(a, b))
    or day_at(network.latest_minute(a)) <= day_at(network.earliest_minute(b))
}

// These say, clip by clip and fact by fact, that a network has taken in all the rules.
pub spec fn respects(network: Network, clips: [Clip], statements: [Statement]) -> Bool {
  respects_tracks(network, clips)
    and every statement in statements { respects_fact(network, clips, statement.fact) }
}

pub spec fn respects_tracks(network: Network, clips: [Clip]) -> Bool {
  every a in 0..clips.size { respects_clip(network, clips, a, clips.size) }
}

pub spec fn respects_clip(network: Network, clips: [Clip], a: Size, count: Int) -> Bool {
  require a < clips.size and count <= clips.size

  has_lead(network, making, start_point(a), 0)
    and has_lead(network, start_point(a), end_point(a), 1)
    and every b in 0..count {
      if a != b and clips[a].excludes(clips[b]) { keeps_apart(network, a, b) }
    }
}

pub spec fn keeps_apart(network: Network, a: Int, b: Int) -> Bool {
  if has_lead(network, start_point(b), end_point(a), 1) {
    has_lead(network, end_point(b), start_point(a), 0)
  }
}

pub spec fn has_lead(network: Network, from: Int, to: Int, lead: Int) -> Bool {
  0 <= from < network.leads.size
    and 0 <= to < network.leads.size
    and network.leads[from][to] >= lead
}

pub spec fn respects_fact(network: Network, clips: [Clip], fact: Fact) -> Bool {
  spell_rules(clips, fact) returns _
    and network.is_settled(spell_rules(clips, fact))
    and if record_at_home(clips, fact) is some((track, dates)) {
      respects_presence(network, clips, track, dates)
    }
}

// Once the network rules out that a temporary clip began since a record at home, it has it over by
// then, and the other way round.
spec fn respects_presence(network: Network, clips: [Clip], track: Track, dates: Period) -> Bool {
  every at in 0..clips.size {
    if clips[at].is_temporary_on(track) { keeps_clear(network, at, dates) }
  }
}

spec fn keeps_clear(network: Network, at: Int, dates: Period) -> Bool {
  (first, last) = (first_minute(dates.first), last_minute(dates.last))
  (if has_lead(network, start_point(at), origin, 1 - first) {
    has_lead(network, end_point(at), origin, -last)
  })
    and if has_lead(network, origin, end_point(at), last + 1) {
      has_lead(network, origin, start_point(at), first)
    }
}

pub fn rules(clips: [Clip], statements: [Statement]) -> List<Rule> {
  claim all_fit(result, dating_size(clips))
  claim every times: List<Minute> {
    if is_dating(times, dating_size(clips)) {
      follows_all(times, result) == meaning.is_allowed(times, clips, statements)
    }
  }

  claim every network: Network {
    network.is_settled(result) == respects(network, clips, statements)
  }

  track_rules(clips) + statements.flat_map(statement => fact_rules(clips, statement.fact))
}

pub fn track_rules(clips: [Clip]) -> List<Rule> {
  claim all_fit(result, dating_size(clips))
  claim every times: List<Minute> {
    if is_dating(times, dating_size(clips)) {
      follows_all(times, result) == meaning.is_orderly(times, clips)
    }
  }

  claim every network: Network {
    network.is_settled(result) == respects_tracks(network, clips)
  }

  var found = List<Rule>()
  for a in 0..clips.size { found.append(clip_rules(clips, a)) }

  found
}

fn clip_rules(clips: [Clip], a: Size) -> List<Rule> {
  require a < clips.size
  claim all_fit(result, dating_size(clips))
  claim every times: List<Minute> {
    if is_dating(times, dating_size(clips)) {
      follows_all(times, result) == meaning.is_apart(times, clips, a, clips.size)
    }
  }

  claim every network: Network {
    network.is_settled(result) == respects_clip(network, clips, a, clips.size)
  }

  var found = both(in_order(making, start(a)), strictly_in_order(start(a), end(a)))
  for b in 0..clips.size {
    invariant every times: List<Minute> {
      if is_dating(times, dating_size(clips)) {
        follows_all(times, found) == meaning.is_apart(times, clips, a, b)
      }
    }

    invariant every network: Network {
      network.is_settled(found) == respects_clip(network, clips, a, b)
    }

    if a != b and clips[a].excludes(clips[b]) {
      found.push(:either(in_order(end(a), start(b)), in_order(end(b), start(a))))
    }
  }

  found
}

pub fn fact_rules(clips: [Clip], fact: Fact) -> List<Rule> {
  claim all_fit(result, dating_size(clips))
  claim every times: List<Minute> {
    if is_dating(times, dating_size(clips)) {
      follows_all(times, result) == meaning.is_true(times, clips, fact)
    }
  }

  claim every network: Network {
    network.is_settled(result) == respects_fact(network, clips, fact)
  }

  (track, dates) = record_at_home(clips, fact) else return spell_rules(clips, fact)
  spell_rules(clips, fact) + presence_rules(clips, track, dates)
}

// Gives the track and the dates, if the fact is that a home "is recorded".
pub fn record_at_home(clips: [Clip], fact: Fact) -> (Track, Period)? {
  :dated(id, :seen, dates) = fact else return none
  clip = clips[try position(clips, id)]
  if clip.is_temporary { none } else { (clip.track(), dates) }
}

// These rules take a clip's spell as a whole, absences included.
fn spell_rules(clips: [Clip], fact: Fact) -> List<Rule> {
  claim every rule in result { rule is :always(_) }

  match fact {
    :made(dates) => both(on_or_after(making, dates.first), on_or_before(making, dates.last))
    :dated(clip, verb, dates) => date_rules(position(clips, clip) else return [], verb, dates)
    :linked(clip, verb, other) => {
      a = position(clips, clip) else return []
      b = position(clips, other) else return []
      link_rules(a, verb, b)
    }
    :began_with_making(clip) => {
      at = position(clips, clip) else return []
      both(in_order(making, start(at)), in_order(start(at), making))
    }
  }
}

pub fn date_rules(at: Size, verb: DateVerb, dates: Period) -> List<Rule> {
  match verb {
    :seen => both(on_or_before(start(at), dates.last), on_or_after(end(at), dates.first))
    :throughout => both(on_or_before(start(at), dates.first), on_or_after(end(at), dates.last))
    :began => both(on_or_after(start(at), dates.first), on_or_before(start(at), dates.last))
    :ended => both(on_or_after(end(at), dates.first), on_or_before(end(at), dates.last))
  }
}

// The painting was at home at some time within these dates, so no temporary clip on the track spans
// them.
fn presence_rules(clips: [Clip], track: Track, dates: Period) -> List<Rule> {
  claim all_fit(result, dating_size(clips))
  claim every times: List<Minute> {
    if is_dating(times, dating_size(clips)) {
      follows_all(times, result) == meaning.no_temporary_spans(times, clips, track, dates)
    }
  }

  claim every network: Network {
    network.is_settled(result) == respects_presence(network, clips, track, dates)
  }

  var found = List<Rule>()
  for at, clip in clips {
    if not clip.is_temporary_on(track) { continue }
    (left_since, back_by) = (on_or_after(start(at), dates.first), on_or_before(end(at), dates.last))
    found.push(:either(left_since, back_by))
    found.push(:either(back_by, left_since))
  }

  found
}

fn link_rules(a: Size, verb: LinkVerb, b: Size) -> List<Rule> {
  match verb {
    :passed_to => both(in_order(end(a), start(b)), in_order(start(b), end(a)))
    :before => [:always(in_order(end(a), start(b)))]
    :within => both(in_order(start(b), start(a)), in_order(end(a), end(b)))
    :began_with => both(in_order(start(a), start(b)), in_order(start(b), start(a)))
    :ended_with => both(in_order(end(a), end(b)), in_order(end(b), end(a)))
    :began_during => both(in_order(start(b), start(a)), strictly_in_order(start(a), end(b)))
    :ended_during => both(strictly_in_order(start(b), end(a)), in_order(end(a), end(b)))
  }
}

fn both(first: Limit, second: Limit) -> List<Rule> { [:always(first), :always(second)] }
