import ./clip { Clip, Kind }
import ./dossier { Dossier }
import ./drafts { drafted, states_handover }
import ./helpers { dated, dossier_of, worked_out }
import ./provenance { draft }
import ./worlds { Story, add_if_it_agrees }

fn line_for(kind: Kind, ended: Str) -> Text {
  dossier = dossier_of([("Ann", kind)], [dated(1, :began, "1938"), dated(1, :ended, ended)])
  drafted(dossier).first_where(line => line.starts_with("Ann")) else "no line"
}

test line_for {
  :restitution, "1950"       => "Ann, restituted in 1938; until 1950. [1, 2]"
  :seizure, "by 1945"        => "Ann, seized in 1938; until sometime between 1938 and 1945. [1, 2]"
  :consignment, "after 1940" => "Ann, taken on consignment in 1938; until at least 1940. [1, 2]"
  :loan, "after 1938"        => "Ann, borrowed in 1938. [1, 2]"
  :possession, "1950"        => "no line"
}

test "an artist who takes the picture back from a dealer doesn't own it first" {
  var dossier = dossier_of([("Painter", :artist), ("Dealer", :purchase), ("Painter", :artist)])
  _ = dossier.add_source("S1", "", [:made(helpers.dates("1925")), dated(1, :began, "1925")])
  _ = dossier.add_source("S2", "", [:linked(1, :passed_to, 2), dated(2, :began, "1927")])
  _ = dossier.add_source("S3", "", [:linked(2, :passed_to, 3), dated(3, :began, "1931")])
  expect drafted(dossier).filter(line => line.starts_with("Painter")) == [
    "Painter, the artist, first owned in 1925. [1, 2]",
    "Painter, the artist, acquired from the above in 1931. [3]",
  ]
}

test "an artist is said to have owned it first just if no owner is known to come before" (
  story: Story,
) {
  var dossier = story.dossier()
  artist = Clip { ..dossier.clips[each(0..3)], kind: :artist }
  dossier.replace_clip(artist)
  found = worked_out(dossier)
  is_later = [0, 1, 2].any(other => found.comes_before(other, artist.id - 1))
  opening = "{artist.name}, the artist, {if is_later { "acquired" } else { "first owned" }} "
  expect drafted(dossier).count(line => line.starts_with(opening)) == 1
}

fn check_handovers(dossier: Dossier) {
  found = worked_out(dossier)
  sections = draft(dossier, found)
  for giver in 0..dossier.clips.size {
    for taker in 0..dossier.clips.size {
      expect states_handover(sections, giver, taker) == found.hands_over(giver, taker)
    }
  }
}

test "every direct handover between owners is stated, wherever they're listed, and no other" (
  handovers: [(worlds.SmallId, worlds.SmallId); 3],
  facts: List<worlds.SmallFact>,
) {
  var dossier = dossier_of(List.filled(6, ("Owner", Kind.gift)))
  for (giver, taker) in handovers {
    add_if_it_agrees(edit dossier, :linked(giver, :passed_to, taker))
  }

  for small in facts {
    check_handovers(dossier)
    add_if_it_agrees(edit dossier, small.story_fact())
  }

  check_handovers(dossier)
}
