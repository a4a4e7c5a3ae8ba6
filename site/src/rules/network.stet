// Passes limits along between points in time. This file knows nothing about paintings.
//
// A network records, for every two points, how much later the second has to be than the first.
// Point 0 is the origin, from which minutes are counted, so a date is a limit like any other.

// There are minutes for two thousand years, and for one more day on either side.
pub const horizon = 730_487 * 24 * 60 - 1
pub const origin = 0

pub type Minute = Int where 0 <= it <= horizon
pub type Lead = Int where -horizon <= it <= horizon

// The point `to` comes at least `lead` minutes after `from`. A negative lead lets it come before.
pub data Limit { from: Size, to: Size, lead: Lead }

// The network uses `either` one way: once the first limit is ruled out, it imposes the second.
pub type Rule = always(Limit) | either(Limit, Limit)

pub spec fn fits(limit: Limit, size: Int) -> Bool { limit.from < size and limit.to < size }

pub spec fn all_fit(rules: [Rule], size: Int) -> Bool {
  every rule in rules {
    match rule {
      :always(limit) => fits(limit, size)
      :either(first, second) => fits(first, size) and fits(second, size)
    }
  }
}

// A dating gives each point one exact time.
pub spec fn is_dating(times: [Minute], size: Int) -> Bool {
  times.size == size and size > 0 and times[origin] == 0
}

pub spec fn meets(times: [Minute], limit: Limit) -> Bool {
  fits(limit, times.size) and times[limit.to] - times[limit.from] >= limit.lead
}

pub spec fn follows(times: [Minute], rule: Rule) -> Bool {
  match rule {
    :always(limit) => meets(times, limit)
    :either(first, second) => meets(times, first) or meets(times, second)
  }
}

pub spec fn follows_all(times: [Minute], rules: [Rule]) -> Bool {
  every rule in rules { follows(times, rule) }
}

pub type Network { pub readonly leads: List<List<Lead>> }
  claim @leads.size > 0
  claim every a in 0..@leads.size { @leads[a].size == @leads.size }
  claim every a in 0..@leads.size { @leads[a][a] == 0 and @leads[origin][a] >= 0 }
  // Every limit has been passed along every chain.
  claim every a in 0..@leads.size {
    every b in 0..@leads.size {
      every c in 0..@leads.size { @leads[a][b] + @leads[b][c] <= @leads[a][c] }
    }
  }

pub spec fn Network.allows(self, times: [Minute]) -> Bool {
  is_dating(times, @leads.size) and every a in 0..@leads.size {
    every b in 0..@leads.size { times[b] - times[a] >= @leads[a][b] }
  }
}

pub spec fn Network.is_as_tight_as(self, other: Network) -> Bool {
  @leads.size == other.leads.size and every a in 0..@leads.size {
    every b in 0..@leads.size { @leads[a][b] >= other.leads[a][b] }
  }
}

// No rule has anything to add to a settled network.
pub spec fn Network.is_settled(self, rules: [Rule]) -> Bool {
  every rule in rules {
    match rule {
      :always(limit) => @implies(limit)
      :either(first, second) => if @rules_out(first) { @implies(second) }
    }
  }
}

// A network that knows only that no point comes before the origin.
pub fn Network.new(size: Size) -> Network {
  require size > 0
  claim result.leads.size == size
  claim every times: List<Minute> {
    if is_dating(times, size) { result.allows(times) }
  }

  claim every other: Network {
    if other.leads.size == size { other.is_as_tight_as(result) }
  }

  Network { leads: List.filled_by(size, a => List.filled_by(size, b => loosest_lead(a, b))) }
}

// Keeps just these points, with the limits between them. Only proofs use it.
pub fn Network.restricted(self, points: [Size]) -> Network {
  require points.size > 0 and points[0] == origin and every point in points { point < @leads.size }
  require points.size <= 1 << 48
  claim result.leads.size == points.size
  claim every a in 0..points.size {
    every b in 0..points.size { result.leads[a][b] == @leads[points[a]][points[b]] }
  }

  size = points.size
  Network {
    leads: List.filled_by(size, a => List.filled_by(size, b => @leads[points[a]][points[b]])),
  }
}

// Adds points of which nothing is known.
pub fn Network.widened(self, extra: Size) -> Network {
  claim result.leads.size == @leads.size + extra
  claim every times: List<Minute> {
    if times.size == result.leads.size and @allows(times[..@leads.size]) { result.allows(times) }
  }

  size = @leads.size + extra
  Network { leads: List.filled_by(size, a => List.filled_by(size, b => @lead_or_loosest(a, b))) }
}

// A point that the network lacks could be as early as the origin, or as late as the horizon.
fn Network.lead_or_loosest(self, from: Size, to: Size) -> Lead {
  if from == to { return 0 }
  target = if to < @leads.size { to } else { origin }
  if from < @leads.size { @leads[from][target] } else { @leads[origin][target] - horizon }
}

pub fn Network.earliest_minute(self, point: Size) -> Minute { @leads[origin][point] }

// A network keeps only lower limits. So "by minute 90" is kept as a lead of -90 from the point back
// to the origin.
pub fn Network.latest_minute(self, point: Size) -> Minute { -@leads[point][origin] }

// Puts every point as early as it can go.
pub fn Network.earliest(self) -> List<Minute> {
  claim @allows(result)

  @leads[origin].map(lead => Minute(lead))
}

fn loosest_lead(from: Int, to: Int) -> Lead {
  if from == origin or from == to { 0 } else { -horizon }
}

fn Network.has(self, limit: Limit) -> Bool { limit.from < @leads.size and limit.to < @leads.size }

pub fn Network.implies(self, limit: Limit) -> Bool {
  @has(limit) and @leads[limit.from][limit.to] >= limit.lead
}

pub fn Network.rules_out(self, limit: Limit) -> Bool {
  @has(limit) and @leads[limit.to][limit.from] + limit.lead > 0
}

// Keeps the choices that the network hasn't made yet, and that a further limit may force.
pub fn Network.open_choices(self, rules: [Rule]) -> List<Rule> {
  rules.filter(
    rule => rule is :either(first, second) and not @implies(first) and not @implies(second)
  )
}

// Adds one limit, and with it every chain of limits that runs through it.
fn Network.tighten(edit self, limit: Limit) {
  proved require fits(limit, @leads.size) and not @rules_out(limit)
  claim @is_as_tight_as(old self) and @implies(limit)
  claim every times: List<Minute> {
    if (old self).allows(times) and meets(times, limit) { @allows(times) }
  }

  claim every other: Network {
    if other.is_as_tight_as(old self) and other.implies(limit) { other.is_as_tight_as(self) }
  }

  Limit { from, to, lead } = limit
  size = @leads.size
  onward = copy @leads[to]

  // Only these points end up further from `from`, and so only they can from any other point.
  pushed = pushed_points(@leads[from], lead, onward)
  for a in 0..size {
    invariant every done in 0..a {
      @leads[done].size == size and every b in 0..size {
        @leads[done][b] == max((old @leads)[done][b], (old @leads)[done][from] + lead + onward[b])
      }
    }

    invariant every rest in a..size { @leads[rest] == (old @leads)[rest] }

    // A point that gains nothing on the way to `to` gains nothing beyond it either.
    head_start = @leads[a][from] + lead
    if head_start > @leads[a][to] { raise(edit @leads[a], head_start, onward, pushed) }
  }
}

fn pushed_points(row: [Lead], lead: Lead, onward: [Lead]) -> List<Size> {
  require row.size == onward.size
  claim every b in result { b < row.size }
  claim every b in 0..row.size { result.has(b) or lead + onward[b] <= row[b] }

  var points = List<Size>()
  for b in 0..row.size {
    if lead + onward[b] > row[b] { points.push(b) }
  }

  points
}

fn raise(edit row: List<Lead>, head_start: Lead, onward: [Lead], points: [Size]) {
  require row.size == onward.size
  claim row.size == onward.size
  claim every b in 0..row.size {
    row[b] == if points.has(b) { max((old row)[b], head_start + onward[b]) } else { (old row)[b] }
  }

  for point in points { row[point] = max(row[point], head_start + onward[point]) }
}

// Applies the rules until none adds anything. Returns none if they contradict each other.
pub fn Network.settled(self, rules: [Rule]) -> Network? {
  proved require all_fit(rules, @leads.size)
  claim if result is some(network) { network.is_as_tight_as(self) and network.is_settled(rules) }

  // No dating that follows the rules is ever lost.
  claim every times: List<Minute> {
    if @allows(times) and follows_all(times, rules) {
      result is some(network) and network.allows(times)
    }
  }

  // The answer is the loosest settled network, so it can't depend on the order of the rules.
  claim every other: Network {
    if other.is_as_tight_as(self) and other.is_settled(rules) {
      result is some(network) and other.is_as_tight_as(network)
    }
  }

  // A rule tightens the network at most once, so this ends.
  var network = copy self
  loop {
    var has_changed = false
    for at, rule in rules {
      invariant is_forced(network, self, rules)
      invariant has_changed or network.is_settled(rules[..at])

      limit = network.unmet_demand(rule) else continue
      if network.rules_out(limit) { return none }
      network.tighten(limit)
      has_changed = true
    }

    if not has_changed { return network }
  }
}

// The network has gained nothing since `start` that the rules didn't force on it.
spec fn is_forced(network: Network, start: Network, rules: [Rule]) -> Bool {
  network.is_as_tight_as(start)
    and (every times: List<Minute> {
      if start.allows(times) and follows_all(times, rules) { network.allows(times) }
    })
    and every other: Network {
      if other.is_as_tight_as(start) and other.is_settled(rules) { other.is_as_tight_as(network) }
    }
}

fn Network.unmet_demand(self, rule: Rule) -> Limit? {
  match rule {
    :always(limit) if not @implies(limit) => limit
    :either(first, second) if @rules_out(first) and not @implies(second) => second
    else => none
  }
}
