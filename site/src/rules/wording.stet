// Puts clips, sources, facts and gaps into words.
import ./clip { Clip, Kind }
import ./dossier { Dossier }
import ./evidence { Fact, Source }
import ./period { Period }

// Two stays in Paris would read alike, so the second one that was added gets " (2)".
pub fn repeat_mark(dossier: Dossier, clip: Clip) -> Text {
  number = dossier.clips.count(other => other.id <= clip.id and other.noun() == clip.noun())
  if number > 1 { " ({number})" } else { "" }
}

// A dealer may have had it both on consignment and in storage, so a keeper's kind is given too.
pub fn clip_choice(dossier: Dossier, clip: Clip) -> Text {
  name = "{clip.name}{repeat_mark(dossier, clip)}"
  if clip.track() == :custody { "{name}, {clip.kind.label.lower_ascii()}" } else { name }
}

pub fn numbered_title(dossier: Dossier, source: Source) -> Text {
  "[{dossier.number_of(source.id)}] {source.title}"
}

pub fn noun(dossier: Dossier, id: Int) -> Text {
  clip = dossier.clip(id) else return "a clip that has been removed"
  "{clip.noun()}{repeat_mark(dossier, clip)}"
}

pub fn subject(dossier: Dossier, id: Int) -> Text {
  words = noun(dossier, id)
  "{words[..1].upper_ascii()}{words[1..]}"
}

pub fn sentence(dossier: Dossier, fact: Fact) -> Text {
  match fact {
    :made(dates) => "The painting was made {dates.phrase()}."
    :dated(clip, :throughout, dates) => "{subject(dossier, clip)} lasted throughout {dates}."
    :dated(clip, verb, dates) => "{subject(dossier, clip)} {verb.words} {dates.phrase()}."
    :linked(clip, verb, other) => "{subject(dossier, clip)} {verb.words} {noun(dossier, other)}."
    :began_with_making(clip) => "{subject(dossier, clip)} began with the making of the painting."
  }
}

// Says how a clip came by the painting. `follows_another` is whether any is known to come before
// it.
pub table arrival(kind: Kind, follows_another: Bool) -> Str {
  :acquisition             | _     => "acquired"
  :purchase                | _     => "purchased"
  :inheritance             | _     => "inherited"
  :gift                    | _     => "received as a gift"
  :restitution             | _     => "restituted"
  :artist                  | false => "the artist, first owned"
  :artist                  | true  => "the artist, acquired"
  :loan                    | _     => "borrowed"
  :consignment             | _     => "taken on consignment"
  :storage                 | _     => "taken into storage"
  :seizure                 | _     => "seized"
  :possession or :location | _     => "received"
}

// Words the dates of a gap, to follow "Others may have owned it".
pub fn stretch(dates: Period) -> Text {
  match (dates.has_start(), dates.has_end()) {
    (true, true) => dates.phrase()
    (true, false) => "from {dates.first_text()} on"
    (false, true) => "up to {dates.last_text()}"
    (false, false) => "at any time"
  }
}
