// Adds a source with its facts, or edits one.
import icons { Icon }
import ../rules/clip { Name }
import ../rules/dossier { Refusal }
import ../rules/evidence { Source }
import ../rules/fact_entry { FactEntry, Mistake, Subject }
import ../rules/source_entry { SourceEntry }
import ../state/desk
import ../state/editor
import ../state/panel
import ./fact_row { FactRow }
import ./form_parts { FormDialog }

fn first_fields(original: Source?) -> SourceEntry {
  source = original else return SourceEntry {
    rows: [FactEntry { subject: panel.selected.map(clip => Subject.clip(clip.id)) }],
  }

  SourceEntry.of(source)
}

pub view SourceForm(original: Source?) {
  var fields = first_fields(original)
  var has_tried = false
  var problem: Text? = none

  fn save() {
    (@has_tried, @problem) = (true, none)
    title = Name.of(@fields.title.trim()) else {
      @problem = "Give the source a title, so that it can be cited."
      return
    }

    desk.change_latest(it => @fields.save(edit it, original, title)) catch failure {
      // A mistake in a fact is shown beside that fact.
      if failure is Refusal(refusal) { @problem = refusal.message }
      return
    }

    editor.close()
    if original is none { panel.show_newest_source() }
  }

  <FormDialog
    title={if original is none { "Add evidence" } else { "Edit evidence" }}
    has_changes={@fields != first_fields(original)}
    problem={@problem}
    on.save={save()}
  >
    <label>
      "Source"
      <input
        autofocus
        placeholder="A catalogue, a letter, a label, a will…"
        value={edit @fields.title}
      />
    </label>
    <label>"Quotation or note" <textarea rows="2" value={edit @fields.note}></textarea></label>
    <h3>"What it shows"</h3>
    if desk.dossier.clips.is_empty() {
      <p class="muted">
        "Most facts are about a clip, and the timeline has none yet. You can save this source now, and come back to it."
      </p>
    }
    <ul class="fact-rows" tabindex="-1">
      for i in 0..@fields.rows.size {
        <FactRow
          entry={edit @fields.rows[i]}
          number={i + 1}
          shows_mistake={@has_tried}
          on.remove={@fields.remove_row(i)}
        />
      }
    </ul>
    <button type="button" class="small add-fact" on.click={@fields.rows.push(FactEntry {})}>
      <Icon name={icons.plus}/>"Add a fact"
    </button>
  </FormDialog>
}
