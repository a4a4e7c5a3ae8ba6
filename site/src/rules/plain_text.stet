// Prints a draft as the text that's copied.
import ./dossier { Dossier }
import ./line { Section }

pub fn as_text(dossier: Dossier, sections: [Section]) -> Text {
  // What's copied has every line of the draft, in order and under its heading.
  claim result.bytes.ends_with(sections.flat_map(section => printed(section)))

  painting = dossier.painting
  caption: List<Text> = [painting.artist, painting.title, painting.details]
  var body = ""
  for section in sections { body.add(section_text(section)) }
  caption.filter(line => not line.is_empty()).join("\n") + "\n" + body
}

pub spec fn printed(section: Section) -> [u8] {
  "\n{section.heading}\n".bytes
    + section.lines.flat_map(line => "{line.text}{line.marks()}\n".bytes)
}

fn section_text(section: Section) -> Text {
  claim result.bytes == printed(section)

  var text = ""
  for line in section.lines { text.add("{line.text}{line.marks()}\n") }
  "\n{section.heading}\n{text}"
}
