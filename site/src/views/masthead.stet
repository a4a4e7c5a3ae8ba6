// The painting's title, and the tools that apply to its whole dossier.
import icons
import ../state/commands
import ../state/desk
import ./paintings { PaintingTools }
import ./parts { IconButton }

pub view Masthead() {
  live painting = desk.dossier.painting

  <header class="masthead">
    <hgroup>
      <p class="app-name">"Painting custody timeline"</p>
      <h1>{@painting.title}</h1>
      <p>{[@painting.artist, @painting.details].filter(part => not part.is_empty()).join(" · ")}</p>
    </hgroup>
    <div class="row tools">
      <button class="ghost small" on.click={commands.run(:help)}>"How it works"</button>
      <IconButton
        label="Undo"
        icon={icons.undo_2}
        disabled={not desk.can_undo}
        on.click={desk.undo_change()}
      />
      <IconButton
        label="Redo"
        icon={icons.redo_2}
        disabled={not desk.can_redo}
        on.click={desk.redo_change()}
      />
      <PaintingTools/>
    </div>
    if desk.is_unreadable {
      <p class="alert warning" role="alert">
        "What this browser had saved couldn't be read, so the example is shown instead."
      </p>
    }
  </header>
}
