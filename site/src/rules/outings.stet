// Looks for a day on which a keeper has the painting while it's away from its home town.
//
// Comparing ranges of days wouldn't do. A keeper's trip and its town may be known only to coincide,
// and then the painting leaves town just when it leaves home, whenever that was. So this supposes
// that there is such a day, and sees whether the evidence has room for it.
import ./chronology { Chronology }
import ./limits { end, in_order, on_or_before, start, strictly_in_order }
import ./network { Limit, Network, Rule, origin }
import ./period { day_at, first_minute, last_minute }

const one_day = first_minute(1)

// The network has three more points than the chronology's. `eve` is the minute before the day,
// `night` is its last, and `moment` is any from the one to the other.
type Supposition { network: Network, open: List<Rule> }

fn Supposition.eve(self) -> Size { @network.leads.size - 3 }
fn Supposition.night(self) -> Size { @network.leads.size - 2 }
fn Supposition.moment(self) -> Size { @network.leads.size - 1 }

pub fn may_leave_town(chronology: Chronology, keeper: Size) -> Bool {
  outings = chronology.of_sort(:place, true)
  if outings.is_empty() { return false }
  rules = limits.rules(chronology.clips, chronology.statements)
  blank = Supposition {
    network: chronology.network.widened(3),
    open: chronology.network.open_choices(rules),
  }

  kept = blank.with_keeper(chronology, keeper) else return false
  outings.any(at => kept.during(at, kept.moment()) is some(out) and out.may_be_away(outings))
}

// The keeper has the painting that day, and a `moment` shows it. For a temporary keeper, that's a
// minute of its spell, and for a home, it's a minute that no trip includes.
fn Supposition.with_keeper(self, chronology: Chronology, keeper: Size) -> Supposition? {
  (eve, night, moment) = (@eve(), @night(), @moment())
  day = try @given([
    Limit { from: eve, to: night, lead: one_day },
    Limit { from: night, to: eve, lead: -one_day },
    in_order(eve, moment),
    in_order(moment, night),
    in_order(start(keeper), night),
    strictly_in_order(eve, end(keeper)),
  ])
  if chronology.clips[keeper].is_temporary { return day.during(keeper, moment) }
  at_home = chronology.of_sort(:custody, true).flat_map(trip => excluding(trip, moment))
  Supposition { ..day, open: at_home + day.open }.given([])
}

fn excluding(trip: Size, point: Size) -> List<Rule> {
  (is_over, is_to_come) = (in_order(end(trip), point), strictly_in_order(point, start(trip)))
  [:either(is_over, is_to_come), :either(is_to_come, is_over)]
}

// Whether these trips may cover the whole day, with one at its `night` and one at its `eve`.
fn Supposition.may_be_away(self, trips: [Size]) -> Bool {
  trips.any(last => {
    late = @during(last, @night()) else return false

    // This is less exact than supposing each first trip in turn, but far quicker.
    if not late.may_tour(trips, [@eve()], last) { return false }
    trips.any(first => {
      out = late.during(first, @eve()) else return false
      out.may_tour(trips, [end(first)], last)
    })
  })
}

// Whether these trips may carry on from one of the points `reached` until the `last` one begins. It
// takes each handover by itself, since undated trips can go in too many orders to try.
fn Supposition.may_tour(self, trips: [Size], reached: [Size], last: Size) -> Bool {
  if reached.any(point => @given([in_order(start(last), point)]) is not none) { return true }
  further = trips.filter(
    at => at != last
      and not reached.has(end(at))
      and reached.any(point => @has_room_for(including(at, point)))
  )
  not further.is_empty() and @may_tour(trips, reached + further.map(at => end(at)), last)
}

fn including(clip: Size, point: Size) -> List<Limit> {
  [in_order(start(clip), point), strictly_in_order(point, end(clip))]
}

fn Supposition.has_room_for(self, supposed: [Limit]) -> Bool {
  supposed.all(limit => not @network.rules_out(limit))
}

fn Supposition.during(self, clip: Size, point: Size) -> Supposition? {
  @given(including(clip, point))
}

// Returns none if the evidence has no room for these limits too.
fn Supposition.given(self, supposed: [Limit]) -> Supposition? {
  if not @has_room_for(supposed) { return none }
  network = try @network.settled(supposed.map(limit => Rule.always(limit)) + @open)
  narrowed = Supposition { network, open: network.open_choices(@open) }

  // A network can't say that a day ends at midnight, so its range is rounded to whole days.
  first = day_at(network.leads[origin][@night()])
  last = day_at(1 - network.leads[@eve()][origin])
  rounded = [
    Limit { from: origin, to: @night(), lead: last_minute(first) },
    on_or_before(@night(), last),
  ]
  if rounded.all(limit => network.implies(limit)) { narrowed } else { narrowed.given(rounded) }
}
