// Switches between paintings, and moves their dossiers to and from files.
import browser
import icons { Icon }
import json
import uploads
import widgets/dialog
import widgets/menus
import widgets/toasts
import ../rules/dossier { Dossier }
import ../state/archive
import ../state/desk
import ../state/editor
import ./parts { IconButton }

fn download() {
  Files.download(
    File([json.pretty(json.encode(desk.dossier))], "{desk.dossier.painting.title}.json")
  )
}

// A file always opens as another painting, so it can't overwrite anyone's work.
action open_file(file: File) {
  queue if running

  if await Files.read_text(file) is some(text) and json.try_decode<Dossier>(text) is some(dossier) {
    desk.add(dossier)
  } else {
    toasts.show("That file isn't a dossier from this page, or it has been damaged.", kind: :error)
  }
}

action delete_painting() {
  skip if running

  shown = copy desk.current
  is_sure = await dialog.confirm(
    "Delete “{desk.dossier.painting.title}”?",
    detail: "Its clips and evidence go with it. This can't be undone.",
    accept: "Delete",
    is_destructive: true,
  )
  if is_sure { desk.remove(shown) }
}

pub view PaintingTools() {
  <IconButton label="Download this dossier" icon={icons.download} on.click={download()}/>
  <uploads.FileButton
    class="ghost icon small"
    aria-label="Open a dossier"
    data-tip="Open a dossier"
    accept=".json"
    multiple={false}
    on.files={for file in value { open_file(file) }}
  >
    <Icon name={icons.folder_open}/>
  </uploads.FileButton>
  <menus.Menu class="small">
    view label() { "Paintings" <Icon name={icons.chevron_down}/> }
    for version in archive.paintings key version.painting_id {
      id = version.painting_id
      <menus.RadioItem checked={id == desk.open_id} on.click={desk.open(id)}>
        {version.contents().painting.title}
      </menus.RadioItem>
    }
    <hr/>
    <menus.MenuItem on.click={editor.open(:painting(none))}>"New painting…"</menus.MenuItem>
    <menus.MenuItem on.click={editor.open(:painting(desk.dossier.painting))}>
      "Edit this painting…"
    </menus.MenuItem>
    <menus.MenuItem on.click={delete_painting()}>"Delete this painting…"</menus.MenuItem>
  </menus.Menu>
}
