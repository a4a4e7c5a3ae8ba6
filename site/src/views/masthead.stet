// The painting's title, and the tools that apply to its whole dossier.
import browser
import icons
import widgets/dialog
import widgets/toasts
import ../state/archive
import ../state/commands
import ../state/desk
import ./paintings { PaintingTools }
import ./parts { IconButton }

pub view Masthead() {
  live painting = desk.dossier.painting

  task warn_of_unsaved_changes {
    run while archive.has_failed
    restart on archive.paintings

    warning = "Your changes couldn't be saved on this device."
    _ = await toasts.show_with_button(warning, "OK", kind: :error, duration: 0s)
  }

  <header class="masthead">
    <hgroup>
      <p class="app-name">"Painting custody timeline"</p>
      <h1>{@painting.title}</h1>
      <p>{[@painting.artist, @painting.details].filter(part => not part.is_empty()).join(" · ")}</p>
    </hgroup>
    <div class="row tools">
      <button class="ghost small" on.click={commands.run(:help)}>"How it works"</button>
      <IconButton
        label="Undo"
        icon={icons.undo_2}
        disabled={not desk.can_undo}
        on.click={desk.undo_change()}
      />
      <IconButton
        label="Redo"
        icon={icons.redo_2}
        disabled={not desk.can_redo}
        on.click={desk.redo_change()}
      />
      <PaintingTools/>
    </div>
    for text in archive.unreadable_texts { <UnreadWarning text={text}/> }
    for key, title in archive.refused {
      <section class="alert warning" role="alert">
        <p>
          "A change to “{title}” was refused, because another tab had changed that painting first. The other tab's work was kept."
        </p>
        <button class="small" on.click={archive.dismiss_refused(key)}>"Dismiss"</button>
      </section>
    }
  </header>
}

action dismiss(text: Text) {
  skip if running

  is_sure = await dialog.confirm(
    "Dismiss this warning?",
    detail: "The text that couldn't be read is deleted from this browser. Download it first if you may need it.",
    accept: "Delete and dismiss",
    is_destructive: true,
  )
  if is_sure { archive.dismiss_unreadable(text) }
}

view UnreadWarning(text: Text) {
  <section class="alert warning" role="alert">
    <p>
      "Work that this browser had saved couldn't be read, so the page has gone on without it. The saved text is kept just as it was."
    </p>
    <button class="small" on.click={Files.download(File([text], "Unread work.txt"))}>
      "Download the saved text"
    </button>
    <button class="small" on.click={dismiss(text)}>"Dismiss…"</button>
  </section>
}
