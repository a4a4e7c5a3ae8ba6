// Looks for a day on which a keeper has the painting while it's away from its home town.
//
// Comparing ranges of days wouldn't do. A temporary keeper and its town may be known only to
// coincide, and then the painting leaves town just when it leaves home, whenever that was. So this
// supposes that there is such a day, and sees whether the evidence has room for it.
import ./chronology { Chronology }
import ./limits { end, in_order, on_or_before, start, strictly_in_order }
import ./meaning { end_point, has_painting, holds_at, holds_on, is_away, is_out }
import ./network { Limit, Minute, Network, Rule, all_fit, fits, follows_all, meets, origin }
import ./period { Day, day_at, first_minute, last_minute }

const one_day = first_minute(1)

// The network has three more points than the chronology's. `eve` is the minute before the day,
// `night` is its last, and `moment` is any from the one to the other.
type Supposition { network: Network, open: List<Rule> }
  claim @network.leads.size > 3 and all_fit(@open, @network.leads.size)

fn Supposition.eve(self) -> Size { @network.leads.size - 3 }
fn Supposition.night(self) -> Size { @network.leads.size - 2 }
fn Supposition.moment(self) -> Size { @network.leads.size - 1 }

// A scene is a dating with those three points added, in which the day runs from one midnight to the
// next.
spec fn marks_a_day(scene: [Minute]) -> Bool {
  scene.size > 3
    and scene[scene.size - 2] == last_minute(day_at(scene[scene.size - 2]))
    and scene[scene.size - 3] == scene[scene.size - 2] - one_day
}

spec fn Supposition.allows(self, scene: [Minute]) -> Bool {
  @network.allows(scene) and follows_all(scene, @open) and marks_a_day(scene)
}

spec fn Supposition.has(self, clips: [Size]) -> Bool {
  every at in clips { end_point(at) < @network.leads.size }
}

spec fn cover(scene: [Minute], temporary: [Size], from: Int, until: Int) -> Bool {
  every minute in from..until {
    any at in temporary { holds_at(scene, at, minute) }
  }
}

// The scene's moment shows that the keeper has the painting on its day.
spec fn is_kept(scene: [Minute], chronology: Chronology, keeper: Size) -> Bool {
  require keeper < chronology.clips.size and scene.size > 3

  (eve, night, moment) = (scene[scene.size - 3], scene[scene.size - 2], scene[scene.size - 1])
  eve <= moment <= night
    and holds_on(scene, keeper, day_at(night))
    and if chronology.clips[keeper].is_temporary {
      holds_at(scene, keeper, moment)
    } else {
      not is_out(scene, chronology.clips, :custody, moment)
    }
}

spec fn leaves_town(scene: [Minute], chronology: Chronology, keeper: Size) -> Bool {
  require keeper < chronology.clips.size

  size = chronology.network.leads.size
  scene.size == size + 3
    and marks_a_day(scene)
    and chronology.allows(scene[..size])
    and is_kept(scene, chronology, keeper)
    and is_away(scene, chronology.clips, :place, day_at(scene[size + 1]))
}

pub fn may_leave_town(chronology: Chronology, keeper: Size) -> Bool {
  require keeper < chronology.clips.size and chronology.clips[keeper].track() == :custody
  spec clips = chronology.clips

  // No such day in any dating is missed.
  claim every times: List<Minute> {
    every day: Day {
      if chronology.allows(times)
          and has_painting(times, clips, keeper, day)
          and is_away(times, clips, :place, day) {
        result
      }
    }
  }

  temporary = chronology.of_sort(:place, :temporary)
  if temporary.is_empty() { return false }
  rules = limits.rules(chronology.clips, chronology.statements)
  blank = Supposition {
    network: chronology.network.widened(3),
    open: chronology.network.open_choices(rules),
  }

  prove every times: List<Minute> {
    every day: Day {
      if chronology.allows(times)
          and has_painting(times, clips, keeper, day)
          and is_away(times, clips, :place, day) {
        any scene: List<Minute> { leaves_town(scene, chronology, keeper) }
      }
    }
  } by {
    day_has_a_scene(chronology, keeper, times, day)
  }

  prove every scene: List<Minute> {
    if leaves_town(scene, chronology, keeper) {
      blank.allows(scene) and cover(scene, temporary, scene[blank.eve()], scene[blank.night()] + 1)
    }
  } by {
    prove blank.allows(scene)
  }

  kept = blank.with_keeper(chronology, keeper) else return false
  temporary.any(at => kept.during(at, kept.moment()) is some(out) and out.may_be_away(temporary))
}

// The keeper has the painting that day, and a `moment` shows it. For a temporary keeper, that's a
// minute of its spell, and for a home, it's a minute that no temporary clip includes.
fn Supposition.with_keeper(self, chronology: Chronology, keeper: Size) -> Supposition? {
  proved require @network.leads.size == chronology.network.leads.size + 3
  proved require keeper < chronology.clips.size
  claim if result is some(kept) { kept.network.leads.size == @network.leads.size }
  claim every scene: List<Minute> {
    if @allows(scene) and is_kept(scene, chronology, keeper) {
      result is some(kept) and kept.allows(scene)
    }
  }

  (eve, night, moment) = (@eve(), @night(), @moment())
  day = try @given([
    Limit { from: eve, to: night, lead: one_day },
    Limit { from: night, to: eve, lead: -one_day },
    in_order(eve, moment),
    in_order(moment, night),
    in_order(start(keeper), night),
    strictly_in_order(eve, end(keeper)),
  ])
  if chronology.clips[keeper].is_temporary { return day.during(keeper, moment) }
  at_home = chronology.of_sort(:custody, :temporary).flat_map(at => excluding(at, moment))
  prove every scene: List<Minute> {
    if @allows(scene) and is_kept(scene, chronology, keeper) { follows_all(scene, at_home) }
  }

  Supposition { ..day, open: at_home + day.open }.given([])
}

fn excluding(at: Size, point: Size) -> List<Rule> {
  claim every scene: List<Minute> {
    if end_point(at) < scene.size and point < scene.size and not holds_at(scene, at, scene[point]) {
      follows_all(scene, result)
    }
  }

  (is_over, is_to_come) = (in_order(end(at), point), strictly_in_order(point, start(at)))
  [:either(is_over, is_to_come), :either(is_to_come, is_over)]
}

// Whether these temporary clips may cover the whole day.
fn Supposition.may_be_away(self, temporary: [Size]) -> Bool {
  proved require @has(temporary)
  claim every scene: List<Minute> {
    if @allows(scene) and cover(scene, temporary, scene[@eve()], scene[@night()] + 1) { result }
  }

  temporary.any(
    last => @during(last, @night()) is some(late) and late.may_lead_up_to(temporary, last)
  )
}

// Whether these temporary clips may cover the day from its `eve` until the `last` one begins.
fn Supposition.may_lead_up_to(self, temporary: [Size], last: Size) -> Bool {
  proved require @has(temporary) and temporary.has(last)
  claim every scene: List<Minute> {
    if @allows(scene)
        and holds_at(scene, last, scene[@night()])
        and cover(scene, temporary, scene[@eve()], scene[@night()] + 1) {
      result
    }
  }

  prove every scene: List<Minute> {
    if @allows(scene) and cover(scene, temporary, scene[@eve()], scene[@night()] + 1) {
      any first in temporary { holds_at(scene, first, scene[@eve()]) }
    }
  }

  // This is less exact than supposing each first temporary clip in turn, but far quicker.
  if not @may_tour(temporary, [@eve()], last) { return false }
  temporary.any(
    first => @during(first, @eve()) is some(out) and out.may_tour(temporary, [end(first)], last)
  )
}

// Whether these temporary clips may carry on from one of the points `reached` until the `last` one
// begins. It takes each handover by itself, since undated ones can go in too many orders to try.
fn Supposition.may_tour(self, temporary: [Size], reached: [Size], last: Size) -> Bool {
  proved require @has(temporary) and temporary.has(last)
  proved require every point in reached { point < @network.leads.size }
  claim every scene: List<Minute> {
    every point in reached {
      if @allows(scene) and cover(scene, temporary, scene[point], meaning.start(scene, last)) {
        result
      }
    }
  }

  if reached.any(point => @given([in_order(start(last), point)]) is not none) { return true }
  further = temporary.filter(
    at => at != last
      and not reached.has(end(at))
      and reached.any(point => @has_room_for(including(at, point)))
  )
  if not further.is_empty() {
    return @may_tour(temporary, reached + further.map(at => end(at)), last)
  }

  // A tour can't get past the latest point that was reached.
  prove every scene: List<Minute> {
    every point in reached {
      if @allows(scene) {
        not cover(scene, temporary, scene[point], meaning.start(scene, last))
      }
    }
  } by {
    prove every at in temporary {
      every from in reached {
        if holds_at(scene, at, scene[from]) { reached.has(end_point(at)) }
      }
    }

    tour_falls_short(scene, temporary, reached, point, meaning.start(scene, last))
  }

  false
}

proof fn tour_falls_short(
  scene: [Minute],
  temporary: [Size],
  reached: [Size],
  point: Size,
  until: Int,
) {
  require reached.has(point) and every from in reached { from < scene.size and scene[from] < until }
  require every at in temporary {
    every from in reached {
      if holds_at(scene, at, scene[from]) { reached.has(end_point(at)) }
    }
  }

  decreases until - scene[point]
  claim not cover(scene, temporary, scene[point], until)

  if temporary.first_where(at => holds_at(scene, at, scene[point])) is some(at) {
    tour_falls_short(scene, temporary, reached, end_point(at), until)
  }
}

fn including(clip: Size, point: Size) -> List<Limit> {
  [in_order(start(clip), point), strictly_in_order(point, end(clip))]
}

fn Supposition.has_room_for(self, supposed: [Limit]) -> Bool {
  supposed.all(limit => not @network.rules_out(limit))
}

fn Supposition.during(self, clip: Size, point: Size) -> Supposition? {
  proved require end_point(clip) < @network.leads.size and point < @network.leads.size
  claim if result is some(next) { next.network.leads.size == @network.leads.size }
  claim every scene: List<Minute> {
    if @allows(scene) and holds_at(scene, clip, scene[point]) {
      result is some(next) and next.allows(scene)
    }
  }

  @given(including(clip, point))
}

// Returns none if the evidence has no room for these limits too.
fn Supposition.given(self, supposed: [Limit]) -> Supposition? {
  proved require every limit in supposed { fits(limit, @network.leads.size) }
  claim if result is some(next) { next.network.leads.size == @network.leads.size }
  claim every scene: List<Minute> {
    if @allows(scene) and (every limit in supposed { meets(scene, limit) }) {
      result is some(next) and next.allows(scene)
    }
  }

  if not @has_room_for(supposed) { return none }
  network = try @network.settled(supposed.map(limit => Rule.always(limit)) + @open)
  narrowed = Supposition { network, open: network.open_choices(@open) }

  // A network can't say that a day ends at midnight, so its range is rounded to whole days.
  first = day_at(network.earliest_minute(@night()))
  last = day_at(network.latest_minute(@eve()) + 1)
  rounded = [
    Limit { from: origin, to: @night(), lead: last_minute(first) },
    on_or_before(@night(), last),
  ]
  if rounded.all(limit => network.implies(limit)) { narrowed } else { narrowed.given(rounded) }
}

proof fn day_has_a_scene(chronology: Chronology, keeper: Size, times: List<Minute>, day: Day) {
  require keeper < chronology.clips.size and chronology.clips[keeper].track() == :custody
  require chronology.allows(times) and has_painting(times, chronology.clips, keeper, day)
  require is_away(times, chronology.clips, :place, day) and times.size + 3 <= Size.max_items()
  claim any scene: List<Minute> { leaves_town(scene, chronology, keeper) }

  prove is_out(times, chronology.clips, :place, first_minute(day) - 1)

  if chronology.clips[keeper].is_temporary {
    moment = max(meaning.start(times, keeper), first_minute(day) - 1)
    prove leaves_town(times + [first_minute(day) - 1, last_minute(day), moment], chronology, keeper)
  } else {
    prove every moment in first_minute(day) - 1..=last_minute(day) {
      if not is_out(times, chronology.clips, :custody, moment) {
        leaves_town(times + [first_minute(day) - 1, last_minute(day), moment], chronology, keeper)
      }
    }
  }
}
