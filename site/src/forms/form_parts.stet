// The frame and the fields that the forms share.
import router
import widgets/dialog
import ../rules/dossier { Dossier, Refusal }
import ../rules/fact_entry { Mistake }
import ../rules/period { Period, day_text }
import ../rules/typed_period
import ../state/desk
import ../state/editor

// Makes the change and closes the form, or else returns what's wrong.
pub fn attempt(make_change: fn(edit Dossier) fails Mistake | Refusal) -> Text? {
  desk.change_latest(make_change) catch failure {
    return match failure {
      Mistake(mistake) => mistake.message
      Refusal(refusal) => refusal.message
    }
  }

  editor.close()
  none
}

const question = "Discard what you've entered?"

// A stray click, Escape or a reload mustn't throw away what has been typed.
pub view FormDialog(title: Str, has_changes: Bool, problem: Text?, on.save, children: view()) {
  task ask_before_reloading {
    run while has_changes

    await router.ask_before_leaving(question)
  }

  action leave() {
    skip if running

    if not has_changes
        or await dialog.confirm(question, accept: "Discard", decline: "Keep editing") {
      editor.close()
    }
  }

  <dialog.AlertDialog class="editor" aria-label={title} on.close={leave()}>
    <form autocomplete="off" on.submit={on.save()}>
      <h2>{title}</h2>
      children()
      if problem is some(message) { <p class="mistake" role="alert">{message}</p> }
      <footer>
        <button type="button" on.click={editor.close()}>"Cancel"</button>
        <button class="primary">"Save"</button>
      </footer>
    </form>
  </dialog.AlertDialog>
}

fn reading(dates: Period) -> Text {
  if not dates.has_start() { return "Up to {day_text(dates.last)}" }
  if not dates.has_end() { return "From {day_text(dates.first)}" }
  if dates.first == dates.last { return day_text(dates.first) }
  "{day_text(dates.first)} to {day_text(dates.last)}"
}

// Shows under the field the exact days that a loose date is taken to mean.
pub view DateField(edit typed: Text, ...input) {
  <span class="date-field">
    <input value={edit @typed} .../>
    <small>
      if typed_period.parse(@typed) is some(dates) { {reading(dates)} }
    </small>
  </span>
}
