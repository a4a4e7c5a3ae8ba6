// The drafted provenance, ready to copy into a catalogue.
import icons { Icon }
import widgets/toasts
import ../rules/chronology { Chronology }
import ../rules/plain_text
import ../rules/provenance
import ../state/desk

pub view ProvenanceDraft() {
  if desk.chronology is some(found) {
    <Sections found={found}/>
  } else {
    <p class="hint">"There's no draft while the evidence contradicts itself."</p>
  }
}

action copy_text(text: Text) {
  skip if running

  if await Clipboard.write(text) {
    toasts.show("The provenance was copied.", kind: :success)
  } else {
    toasts.show("This browser wouldn't copy it. Select the text instead.", kind: :error)
  }
}

view Sections(found: Chronology) {
  live sections = provenance.draft(desk.dossier, found)

  <article class="draft">
    <div class="row tools">
      <button class="small" on.click={copy_text(plain_text.as_text(desk.dossier, @sections))}>
        <Icon name={icons.copy_icon}/>"Copy as text"
      </button>
      <button class="small" on.click={Window.print()}><Icon name={icons.printer}/>"Print"</button>
    </div>
    for section in @sections key section.heading {
      <h2>{section.heading}</h2>
      for i, line in section.lines key i {
        <p data-tone={line.tone}>{line.text}<small>{line.marks()}</small></p>
      }
    }
  </article>
}
