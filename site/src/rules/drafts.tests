// Reads a draft back as its reader would, for other tests to share.
import ./dossier { Dossier }
import ./helpers { worked_out }
import ./line { Section }
import ./period { Period }
import ./plain_text { as_text }
import ./provenance { draft }

pub fn drafted(dossier: Dossier) -> List<Text> {
  text = as_text(dossier, draft(dossier, worked_out(dossier)))
  text.lines().filter(line => not line.is_empty()).map(line => "{line}")
}

// The text's lines about owners run from the heading "Provenance" to the loans or the sources.
pub fn owners_part(dossier: Dossier) -> List<Text> {
  lines = drafted(dossier)
  end = lines.find_where(line => line is "Loans and other custody" | "Exhibited" | "Sources")
  lines[2..end else lines.size]
}

// The lines between the owners and the sources.
pub fn keepers_part(dossier: Dossier) -> List<Text> {
  lines = drafted(dossier)
  lines[2 + owners_part(dossier).size..lines.find("Sources") else lines.size]
}

// Reads a gap's dates back from its line, as a reader of the catalogue would.
pub fn dates_of_gap(line: Str) -> Period? {
  words = (try line.cut_text("Others may have owned it ").1).cut('.').0
  if words == "at any time" { return period.all_time }
  helpers.dates(words.replace("up to ", "by ").replace("from ", "").replace(" on", " or later"))
}

// The two lines stand together, the giver's has no ending, and the taker's says "from the above".
pub fn states_handover(sections: [Section], giver: Size, taker: Size) -> Bool {
  lines = sections.flat_map(section => section.lines)
  i = lines.find_where(line => line.clip == taker) else panic("every owner has a line")
  i > 0
    and lines[i - 1].clip == giver
    and not lines[i - 1].text.contains("; until ")
    and lines[i].text.contains(" from the above ")
}
