// Finds the sources that a line of the provenance has to cite. They're named here by their
// positions in the dossier's list.
import ./chronology { Chronology, work_out }
import ./dossier { Dossier }
import ./limits { fact_rules, point_count, shows_days_within, track_rules }
import ./meaning { dating_size, has_days_within, is_orderly, is_true }
import ./network { Limit, Minute, Network, Rule, all_fit, follows_all, is_dating, horizon, meets }

// Most lines need only a few of the sources that are nearest in time, so those are tried first.
const first_batch = 4

// What a line says: some limits, and for each pair of clips, that the first one's days fell within
// the second's. Those can't be put as limits, since links would show it as well as dates.
pub data Stated { limits: List<Limit>, within: List<(Size, Size)> = [] }

pub spec fn meets_all(times: [Minute], stated: Stated) -> Bool {
  (every limit in stated.limits { meets(times, limit) })
    and every pair in stated.within { has_days_within(times, pair.0, pair.1) }
}

fn Stated.is_shown_by(self, network: Network) -> Bool {
  claim every times: List<Minute> {
    if result and network.allows(times) { meets_all(times, self) }
  }

  @limits.all(limit => network.implies(limit))
    and @within.all(((inner, outer)) => shows_days_within(network, inner, outer))
}

// The higher of a limit's points is never the origin.
fn Stated.points(self) -> List<Size> {
  @limits.map(limit => max(limit.from, limit.to))
    + @within.flat_map(((_, outer)) => [limits.start(outer), limits.end(outer)])
}

// What some sources show, and the choices that they leave `open`.
type Known { network: Network, open: List<Rule> }
  claim all_fit(@open, @network.leads.size)

spec fn Known.allows(self, times: [Minute]) -> Bool {
  @network.allows(times) and follows_all(times, @open)
}

fn Known.new(start: Network, rules: [Rule]) -> Known {
  proved require all_fit(rules, start.leads.size)
  claim result.network.leads.size == start.leads.size
  claim every times: List<Minute> {
    result.allows(times) == (start.allows(times) and follows_all(times, rules))
  }

  network = start.settled(rules) else panic("the sources in use agree, so any few of them do")
  Known { network, open: network.open_choices(rules) }
}

// This is what all the lines of a draft share. `blank` is what's known without any source.
pub type Citer { pub readonly dossier: Dossier, blank: Known }
  claim @blank.network.leads.size == dating_size(@dossier.clips)
  claim every times: List<Minute> {
    if is_orderly(times, @dossier.clips) { @blank.allows(times) }
  }

spec fn agrees_with(times: [Minute], dossier: Dossier, source: Int) -> Bool {
  0 <= source < dossier.sources.size
    and every fact in dossier.sources[source].facts { is_true(times, dossier.clips, fact) }
}

// The dating fits the sources with these numbers, whatever the others say.
pub spec fn fits_notes(times: [Minute], dossier: Dossier, notes: [Int]) -> Bool {
  is_orderly(times, dossier.clips)
    and every number in notes { agrees_with(times, dossier, number - 1) }
}

// The chronology says nothing that doesn't follow from the dossier's sources in use.
pub spec fn follows_from(chronology: Chronology, dossier: Dossier) -> Bool {
  chronology.clips == dossier.clips and every times: List<Minute> {
    if is_orderly(times, dossier.clips)
        and (every at, source in dossier.sources {
          source.is_set_aside or agrees_with(times, dossier, at)
        }) {
      chronology.network.allows(times)
    }
  }
}

// So the claims about notes apply to the chronology that the page drafts from.
pub proof fn what_is_worked_out_follows(dossier: Dossier) {
  claim if dossier.statements() returns all and work_out(dossier.clips, all) returns some(found) {
    follows_from(found, dossier)
  }
}

pub fn Citer.new(dossier: Dossier) -> Citer {
  claim result.dossier == dossier

  Citer { dossier, blank: Known(Network(point_count(dossier.clips)), track_rules(dossier.clips)) }
}

// Returns the numbers of the sources in use that mention the `clip` with this id, and of just
// enough others that together they show what's `stated`.
pub fn Citer.notes(self, chronology: Chronology, clip: Int?, stated: Stated) -> List<Int> {
  spec sources = @dossier.sources
  proved require every times: List<Minute> {
    if chronology.network.allows(times) { meets_all(times, stated) }
  }

  claim every number in result {
    0 < number <= sources.size and not sources[number - 1].is_set_aside
  }

  claim every at, source in sources {
    if clip is some(id) and source.mentions(id) and not source.is_set_aside { result.has(at + 1) }
  }

  claim every times: List<Minute> {
    if follows_from(chronology, @dossier) and fits_notes(times, @dossier, result) {
      meets_all(times, stated)
    }
  }

  var mentioning = List<Size>(), others = List<Size>()
  for at, source in @dossier.sources {
    invariant every done in mentioning + others { done < at and not sources[done].is_set_aside }
    invariant every done in 0..at {
      sources[done].is_set_aside
        or mentioning.has(done)
        or (others.has(done) and not (clip is some(id) and sources[done].mentions(id)))
    }

    if source.is_set_aside { continue }
    if clip is some(id) and source.mentions(id) { mentioning.push(at) } else { others.push(at) }
  }

  known = @with_sources(@blank, mentioning)
  candidates = @nearest_first(others, stated.points(), chronology.network)
  prove if follows_from(chronology, @dossier) { @suffice(known, candidates, stated) }
  added = @needed(known, candidates, stated, first_batch)
  (mentioning + added).sorted().map(at => at + 1)
}

fn Citer.nearest_first(self, sources: [Size], points: [Size], network: Network) -> List<Size> {
  claim is_permutation(result, sources)

  ranked = sources.map(at => (@distance(at, points, network), at))

  // Sorting the ranks only reorders the sources.
  prove ranked.map(rank => rank.1) == sources
  ranked.sorted().map(rank => rank.1)
}

// Every dating that `known` allows, and that fits these sources, is as stated.
spec fn Citer.suffice(self, known: Known, sources: [Size], stated: Stated) -> Bool {
  every times: List<Minute> {
    if known.allows(times)
        and is_orderly(times, @dossier.clips)
        and (every at in sources { agrees_with(times, @dossier, at) }) {
      meets_all(times, stated)
    }
  }
}

// Picks the `candidates` without which `known` doesn't show what's stated. It takes a batch of them
// as read while it picks from the rest, and then picks from that batch. Each step builds on the
// last one's network, which is far quicker than leaving out one source at a time and starting over.
fn Citer.needed(self, known: Known, candidates: [Size], stated: Stated, batch: Size) -> List<Size> {
  proved require known.network.leads.size == @blank.network.leads.size
  proved require every at in candidates { at < @dossier.sources.size }
  claim every at in result { candidates.has(at) }
  claim if @suffice(known, candidates, stated) { @suffice(known, result, stated) }

  if stated.is_shown_by(known.network) { return [] }
  if candidates.size <= 1 { return candidates }

  split = min(batch, candidates.size / 2)
  (first, rest) = (candidates[..split], candidates[split..])
  from_rest = @needed(@with_sources(known, first), rest, stated, 2 * split)
  @needed(@with_sources(known, from_rest), first, stated, split) + from_rest
}

fn Citer.with_sources(self, known: Known, sources: [Size]) -> Known {
  proved require known.network.leads.size == @blank.network.leads.size
  proved require every at in sources { at < @dossier.sources.size }
  claim result.network.leads.size == known.network.leads.size
  claim every times: List<Minute> {
    if is_orderly(times, @dossier.clips) {
      result.allows(times)
        == (known.allows(times) and every at in sources { agrees_with(times, @dossier, at) })
    }
  }

  Known(known.network, @rules_of(sources) + known.open)
}

fn Citer.rules_of(self, sources: [Size]) -> List<Rule> {
  require every at in sources { at < @dossier.sources.size }
  claim all_fit(result, @blank.network.leads.size)
  claim every times: List<Minute> {
    if is_dating(times, @blank.network.leads.size) {
      follows_all(times, result) == every at in sources { agrees_with(times, @dossier, at) }
    }
  }

  var rules = List<Rule>()
  for at in sources {
    for fact in @dossier.sources[at].facts { rules.append(fact_rules(@dossier.clips, fact)) }
  }

  rules
}

// Estimates the minutes between what a source speaks of and what a line does. Only the speed, and
// the choice between sources that would both do, depend on this.
fn Citer.distance(self, source: Size, points: [Size], network: Network) -> Int {
  var least = horizon
  for rule in @rules_of([source]) {
    :always(given) = rule else continue
    a = max(given.from, given.to)
    for b in points {
      least = min(least, max(network.leads[a][b], network.leads[b][a]))
    }
  }

  max(least, 0)
}
