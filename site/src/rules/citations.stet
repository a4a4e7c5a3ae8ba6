// Finds the sources that a line of the provenance has to cite. They're named here by their
// positions in the dossier's list.
import ./chronology { Chronology }
import ./dossier { Dossier }
import ./limits { fact_rules, point_count, track_rules }
import ./network { Limit, Network, Rule, horizon }

// Most lines need only a few of the sources that are nearest in time, so those are tried first.
const first_batch = 4

// This is what all the lines of a draft share. `blank` is what's known without any source.
pub type Citer { dossier: Dossier, tracks: List<Rule>, blank: Network }

pub fn Citer.new(dossier: Dossier) -> Citer {
  tracks = track_rules(dossier.clips)
  blank = Network(point_count(dossier.clips)).settled(tracks)
    else panic("clips alone can't contradict each other")
  Citer { dossier, tracks, blank }
}

// Returns the numbers of the sources in use that mention the `clip` with this id, and of just
// enough others that together they give the `stated` limits.
pub fn Citer.notes(self, chronology: Chronology, clip: Int?, stated: [Limit]) -> List<Int> {
  var mentioning = List<Size>(), others = List<Size>()
  for at, source in @dossier.sources {
    if source.is_set_aside { continue }
    if clip is some(id) and source.mentions(id) { mentioning.push(at) } else { others.push(at) }
  }

  nearest_first =
    others.map(at => (@distance(at, stated, chronology.network), at)).sorted().map(rank => rank.1)
  added = @needed(@with_sources(@blank, mentioning), nearest_first, stated, first_batch)
  (mentioning + added).sorted().map(at => at + 1)
}

// Picks the `candidates` without which `known` doesn't give the limits. It takes a batch of them as
// read while it picks from the rest, and then picks from that batch. Each step builds on the last
// one's network, which is far quicker than leaving out one source at a time and starting again.
fn Citer.needed(
  self,
  known: Network,
  candidates: [Size],
  stated: [Limit],
  batch: Size,
) -> List<Size> {
  if stated.all(limit => known.implies(limit)) { return [] }
  if candidates.size <= 1 { return candidates }

  split = min(batch, candidates.size / 2)
  (first, rest) = (candidates[..split], candidates[split..])
  from_rest = @needed(@with_sources(known, first), rest, stated, 2 * split)
  @needed(@with_sources(known, from_rest), first, stated, split) + from_rest
}

fn Citer.with_sources(self, known: Network, sources: [Size]) -> Network {
  known.settled(sources.flat_map(at => @rules_of(at)) + @tracks)
    else panic("the sources in use agree, so any few of them do")
}

fn Citer.rules_of(self, source: Size) -> List<Rule> {
  @dossier.sources[source].facts.flat_map(fact => fact_rules(@dossier.clips, fact))
}

// Estimates the minutes between what a source speaks of and what a line does. Only the speed, and
// the choice between sources that would both do, depend on this.
fn Citer.distance(self, source: Size, stated: [Limit], network: Network) -> Int {
  var least = horizon
  for rule in @rules_of(source) {
    :always(given) = rule else continue
    for limit in stated {
      // The higher of a limit's points is never the origin.
      (a, b) = (max(given.from, given.to), max(limit.from, limit.to))
      least = min(least, max(network.leads[a][b], network.leads[b][a]))
    }
  }

  max(least, 0)
}
