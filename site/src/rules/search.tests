// The proofs show that the page never says too much. These tests look for it saying too little, by
// comparing it with a slow search through every order of the clips.
import ./chain
import ./chronology { Chronology, work_out }
import ./clip { Clip }
import ./evidence { Fact }
import ./helpers { worked_out }
import ./holders { Standing, standing }
import ./limits { end, on_or_after, on_or_before, start }
import ./network { Limit, Rule }
import ./worlds { SmallDay, SmallFact, SmallId, add_if_it_agrees, story_days, world }

const points = 14

fn can_meet(wanted: [Limit]) -> Bool {
  var times = [0; points]
  for _ in 0..points {
    for limit in wanted {
      times[limit.to] = max(times[limit.to], times[limit.from] + limit.lead)
    }
  }

  times[0] == 0 and wanted.all(limit => times[limit.to] - times[limit.from] >= limit.lead)
}

// Lists each way of making every choice that leaves some dating.
fn workable_orders(rules: [Rule]) -> List<List<Limit>> {
  var orders: List<List<Limit>> = [[]]
  for rule in rules {
    match rule {
      :always(limit) => for edit order in orders { order.push(limit) }
      // Each choice is listed both ways round, and once is enough.
      :either(a, b) => if a.from < b.from {
        orders = orders.map(order => order + [a]) + orders.map(order => order + [b])
      }
    }
  }

  orders.filter(order => can_meet(order))
}

fn is_in_one_order(found: Chronology) -> Bool {
  pairs: List<(Size, Size)> = [(0, 1), (0, 2), (1, 2), (3, 4)]
  pairs.all(((a, b)) => found.comes_before(a, b) or found.comes_before(b, a))
}

test "the page agrees with a search of every order" (facts: List<SmallFact>, day: SmallDay) {
  // It tells most to keep as many of the first facts as agree.
  dossier = world(facts)
  var statements = dossier.statements()
  while work_out(dossier.clips, statements) is none { _ = statements.pop() }
  found = work_out(dossier.clips, statements) else panic("these agree")
  orders = workable_orders(limits.rules(dossier.clips, statements))
  expect not orders.is_empty()

  for at in 0..dossier.clips.size {
    can_hold = orders.any(
      order => can_meet(order + [on_or_before(start(at), day), on_or_after(end(at), day)])
    )
    can_lack = orders.any(
      order => can_meet(order + [on_or_after(start(at), day + 1)])
        or can_meet(order + [on_or_before(end(at), day - 1)])
    )
    shown = standing(found, at, day)
    expect (shown != :ruled_out) == can_hold
    if is_in_one_order(found) { expect (shown == :certain) == not can_lack }
  }
}

test "nothing comes before a clip just if every order has it begin with the making" (
  first: SmallId,
  facts: List<SmallFact>,
) {
  var dossier = world([])
  for fact in [Fact.began_with_making(first)] + facts.map(small => small.story_fact()) {
    add_if_it_agrees(edit dossier, fact)
  }

  found = worked_out(dossier)
  orders = workable_orders(limits.rules(dossier.clips, dossier.statements()))
  for at, clip in dossier.clips {
    later = Limit { from: limits.making, to: start(at), lead: 1 }
    is_from_making = not orders.any(order => can_meet(order + [later]))
    expect found.begins_with_making(at) == is_from_making
    if not is_from_making { continue }

    listed = chain.of(found, clip.track())
    expect listed.placed[0] == at and listed.gap_at(found, 0) is none
    for day in story_days.filter(day => day <= found.span(at).end.first) {
      expect not holders.on_day(found, clip.track(), day).is_in_gap
    }
  }
}

test "the dates and the order of loans affect no owner, except by dating the making" (
  facts: List<SmallFact>,
  day: SmallDay,
) {
  apart = facts.filter(small => not (small.fact().mentions(4) or small.fact().mentions(5)))
  loans = facts.filter(small => [1, 2, 3, 6].all(id => not small.fact().mentions(id)))
  marks = each([false, false], [false, true], [true, true])
  clips = world([]).clips
    .map(clip => Clip { ..clip, is_temporary: clip.kind == :loan and marks[clip.id - 4] })
  after = work_out(clips, world(apart + loans).statements()) else return
  var unlent = world(apart)
  if facts.any(small => small.fact() is :began_with_making(_)) {
    _ = unlent.add_source("All that the loans show", "", [:made(after.made())])
  }

  before = work_out(clips.filter(clip => clip.kind != :loan), unlent.statements())
    else panic("fewer facts agree too")
  for owner in 0..3 {
    expect after.span(owner) == before.span(owner)
    expect standing(after, owner, day) == standing(before, owner, day)
  }
}
