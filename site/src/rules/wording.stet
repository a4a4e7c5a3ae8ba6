// Puts clips, sources and facts into words.
import ./clip { Clip }
import ./dossier { Dossier }
import ./evidence { Fact, Source }

// Two stays in Paris would read alike, so the second one that was added gets " (2)".
pub fn repeat_mark(dossier: Dossier, clip: Clip) -> Text {
  number = dossier.clips.count(other => other.id <= clip.id and other.noun() == clip.noun())
  if number > 1 { " ({number})" } else { "" }
}

// A dealer may have had it both on consignment and in storage, so a keeper's kind is given too.
pub fn clip_choice(dossier: Dossier, clip: Clip) -> Text {
  name = "{clip.name}{repeat_mark(dossier, clip)}"
  if clip.track() == :custody { "{name}, {clip.kind.label.lower_ascii()}" } else { name }
}

pub fn source_choice(dossier: Dossier, source: Source) -> Text {
  "[{dossier.number_of(source.id)}] {source.title}"
}

pub fn noun(dossier: Dossier, id: Int) -> Text {
  clip = dossier.clip(id) else return "a clip that has been removed"
  "{clip.noun()}{repeat_mark(dossier, clip)}"
}

pub fn subject(dossier: Dossier, id: Int) -> Text {
  words = noun(dossier, id)
  "{words[..1].upper_ascii()}{words[1..]}"
}

pub fn sentence(dossier: Dossier, fact: Fact) -> Text {
  match fact {
    :made(dates) => "The painting was made {dates.phrase()}."
    :dated(clip, :throughout, dates) => "{subject(dossier, clip)} lasted throughout {dates}."
    :dated(clip, verb, dates) => "{subject(dossier, clip)} {verb.words} {dates.phrase()}."
    :linked(clip, verb, other) => "{subject(dossier, clip)} {verb.words} {noun(dossier, other)}."
    :began_with_making(clip) => "{subject(dossier, clip)} began with the making of the painting."
  }
}
