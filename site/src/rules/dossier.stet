// A dossier holds all that's known about one painting.
import json { Json }
import ./clip { Clip, Kind, Name }
import ./evidence { Fact, Source, Statement }

pub table Refusal   | message: Str {
  missing_clip      | "That clip is no longer on the timeline."
  missing_source    | "That source is no longer on file."
  changed_elsewhere | "This has been changed in another tab. Cancel, and open it again."
  same_clip         | "Choose two different clips."
  across_tracks     | "A clip can be directly followed only by one on its own track, so a loan never changes the owner."
  open_period       | "To last throughout a period, it needs both a first and a last date."
  changed_track     | "A clip can't move to another track."
}

pub data Painting { title: Name, artist: Text = "", details: Text = "" }

pub type Dossier {
  pub painting: Painting,
  pub readonly clips: List<Clip> = [],
  pub readonly sources: List<Source> = [],
  next_id: Int = 1,
}
  // allow(slow-guard): A painting has tens of clips.
  claim every i in 0..@clips.size {
    @clips[i].id < @next_id and every j in 0..i { @clips[j].id != @clips[i].id }
  }
  // allow(slow-guard): A painting has hundreds of sources at most.
  claim every i in 0..@sources.size {
    @sources[i].id < @next_id and every j in 0..i { @sources[j].id != @sources[i].id }
  }
  // No fact names a missing clip, or hands the painting from an owner to a borrower.
  claim every source in @sources {
    every fact in source.facts { objection(@clips, fact) is none }
  }

pub Dossier is Json

pub fn Dossier.new(take painting: Painting) -> Dossier { Dossier { painting } }

pub fn position(clips: [Clip], id: Int) -> Size? {
  claim if result is some(at) {
    at < clips.size and clips[at].id == id
  } else {
    every clip in clips { clip.id != id }
  }

  clips.find_where(clip => clip.id == id)
}

// Says why a fact makes no sense about these clips. One that's merely untrue gets no objection.
pub fn objection(clips: [Clip], fact: Fact) -> Refusal? {
  claim if fact is :linked(giver, :passed_to, taker)
      and position(clips, giver) is some(a)
      and position(clips, taker) is some(b) {
    if clips[a].track() == :ownership and clips[b].kind == :loan { result is not none }
  }

  match fact {
    :made(_) => {}
    :dated(clip, verb, dates) => {
      if position(clips, clip) is none { return :missing_clip }
      if verb == :throughout and not (dates.has_start() and dates.has_end()) { return :open_period }
    }
    :linked(clip, verb, other) => {
      first = position(clips, clip) else return :missing_clip
      second = position(clips, other) else return :missing_clip
      if clip == other { return :same_clip }
      if verb == :passed_to and clips[first].track() != clips[second].track() {
        return :across_tracks
      }
    }
    :began_with_making(clip) => if position(clips, clip) is none { return :missing_clip }
  }

  none
}

pub fn Dossier.clip(self, id: Int) -> Clip? { @clips.first_where(clip => clip.id == id) }
pub fn Dossier.source(self, id: Int) -> Source? { @sources.first_where(source => source.id == id) }

// Sources are numbered from 1 wherever they're cited.
pub fn Dossier.number_of(self, source_id: Int) -> Int {
  (@sources.find_where(source => source.id == source_id) else panic("no source has this id")) + 1
}

// Lists what the sources say, apart from those that are set aside.
pub fn Dossier.statements(self) -> List<Statement> {
  claim every statement in result {
    any source in @sources {
      source.id == statement.source and not source.is_set_aside and source.facts.has(statement.fact)
    }
  }

  claim every source in @sources {
    every fact in source.facts {
      source.is_set_aside or result.has(Statement { source: source.id, fact })
    }
  }

  @sources
    .filter(source => not source.is_set_aside)
    .flat_map(source => source.facts.map(fact => Statement { source: source.id, fact }))
}

pub fn Dossier.add_clip(edit self, take name: Name, kind: Kind, is_temporary: Bool = false) -> Int {
  id = @next_id
  @next_id += 1
  @clips.push(Clip { id, name, kind, is_temporary })
  id
}

// The clip keeps its track, or all the evidence of a loan could become evidence of ownership.
pub fn Dossier.replace_clip(edit self, take clip: Clip) {
  claim @clips.size == old @clips.size
  claim every i in 0..@clips.size { @clips[i].track() == (old @clips)[i].track() }

  at = position(@clips, clip.id) else fail Refusal.missing_clip
  if clip.track() != @clips[at].track() { fail Refusal.changed_track }
  @clips[at] = clip
}

// Removes the facts about the clip too, but keeps their sources.
pub fn Dossier.remove_clip(edit self, id: Int) {
  claim @says_no_more_than(old self)
  claim every clip in old @clips { @clips.has(clip) == (clip.id != id) }

  at = position(@clips, id) else return
  for edit source in @sources { source.facts.retain(fact => not fact.mentions(id)) }
  _ = @clips.remove(at)
}

pub fn Dossier.add_source(edit self, take title: Name, note: Str, take facts: List<Fact>) -> Int {
  claim if fails { identical(self, old self) }

  check_facts(@clips, facts)
  id = @next_id
  @next_id += 1
  @sources.push(Source { id, title, note, facts })
  id
}

pub fn Dossier.replace_source(edit self, take source: Source) {
  claim if fails { identical(self, old self) }

  at = @sources.find_where(other => other.id == source.id) else fail Refusal.missing_source
  check_facts(@clips, source.facts)
  @sources[at] = source
}

fn check_facts(clips: [Clip], facts: [Fact]) {
  claim succeeds == every fact in facts { objection(clips, fact) is none }

  for fact in facts {
    if objection(clips, fact) is some(refusal) { fail refusal }
  }
}

// This is what removing evidence means: no clip is new, and nor is any fact that's in use.
// removal.stet proves that no range is then narrower.
pub spec fn Dossier.says_no_more_than(self, fuller: Dossier) -> Bool {
  (every clip in @clips { fuller.clips.has(clip) }) and every source in @sources {
    source.is_set_aside or any former in fuller.sources {
      former.id == source.id
        and not former.is_set_aside
        and every fact in source.facts { former.facts.has(fact) }
    }
  }
}

pub proof fn fewer_sources_state_less(lesser: Dossier, fuller: Dossier) {
  require lesser.says_no_more_than(fuller)
  claim if lesser.statements() returns less and fuller.statements() returns more {
    every statement in less { more.has(statement) }
  }
}

pub fn Dossier.set_aside(edit self, id: Int, is_set_aside: Bool) {
  claim if is_set_aside { @says_no_more_than(old self) }

  at = @sources.find_where(source => source.id == id) else return
  @sources[at].is_set_aside = is_set_aside
}

pub fn Dossier.remove_source(edit self, id: Int) {
  claim @says_no_more_than(old self)

  at = @sources.find_where(source => source.id == id) else return
  _ = @sources.remove(at)
}
