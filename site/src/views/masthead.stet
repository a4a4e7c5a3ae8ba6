// The painting's title, and the tools that apply to its whole dossier.
import browser
import icons
import widgets/dialog
import ../state/commands
import ../state/desk
import ../state/unread
import ./paintings { PaintingTools }
import ./parts { IconButton }

pub view Masthead() {
  live painting = desk.dossier.painting

  <header class="masthead">
    <hgroup>
      <p class="app-name">"Painting custody timeline"</p>
      <h1>{@painting.title}</h1>
      <p>{[@painting.artist, @painting.details].filter(part => not part.is_empty()).join(" · ")}</p>
    </hgroup>
    <div class="row tools">
      <button class="ghost small" on.click={commands.run(:help)}>"How it works"</button>
      <IconButton
        label="Undo"
        icon={icons.undo_2}
        disabled={not desk.can_undo}
        on.click={desk.undo_change()}
      />
      <IconButton
        label="Redo"
        icon={icons.redo_2}
        disabled={not desk.can_redo}
        on.click={desk.redo_change()}
      />
      <PaintingTools/>
    </div>
    for text in unread.texts { <UnreadWarning text={text}/> }
  </header>
}

action dismiss(text: Text) {
  skip if running

  is_sure = await dialog.confirm(
    "Dismiss this warning?",
    detail: "The text that couldn't be read is deleted from this browser. Download it first if you may need it.",
    accept: "Delete and dismiss",
    is_destructive: true,
  )
  if is_sure { unread.discard(text) }
}

view UnreadWarning(text: Text) {
  <section class="alert warning" role="alert">
    <p>
      "Work that this browser had saved couldn't be read, so the page has gone on without it. The saved text is kept just as it was."
    </p>
    <button class="small" on.click={Files.download(File([text], "Unread work.txt"))}>
      "Download the saved text"
    </button>
    <button class="small" on.click={dismiss(text)}>"Dismiss…"</button>
  </section>
}
