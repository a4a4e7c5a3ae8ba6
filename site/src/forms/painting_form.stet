// Starts a dossier for another painting, or edits this one's description.
import ../rules/clip { Name }
import ../rules/dossier { Dossier, Painting }
import ../rules/revision
import ../state/desk
import ../state/editor
import ./form_parts { FormDialog, attempt }

pub view PaintingForm(original: Painting?) {
  live first_fields: (Text, Text, Text) =
    (original?.title else "", original?.artist else "", original?.details else "")
  var title = @first_fields.0
  var artist = @first_fields.1
  var details = @first_fields.2
  var problem: Text? = none

  fn save() {
    name = Name.of(@title.trim()) else {
      @problem = "Enter a title."
      return
    }

    painting = Painting { title: name, artist: @artist.trim(), details: @details.trim() }
    if original is some(opened) {
      @problem = attempt(it => revision.save_painting(edit it, opened, painting))
    } else {
      desk.add(Dossier(painting))
      editor.close()
    }
  }

  <FormDialog
    title={if original is none { "New painting" } else { "Edit painting" }}
    has_changes={(@title, @artist, @details) != @first_fields}
    problem={@problem}
    on.save={save()}
  >
    <label>"Title" <input autofocus value={edit @title}/></label>
    <label>"Artist" <input value={edit @artist}/></label>
    <label>"Medium and size" <input value={edit @details}/></label>
  </FormDialog>
}
