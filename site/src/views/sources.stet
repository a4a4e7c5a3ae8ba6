// The list of sources, each of which can be switched off to see what rests on it.
import icons
import widgets/toasts
import ../rules/evidence { Source }
import ../rules/wording
import ../state/desk
import ../state/editor
import ../state/panel
import ./parts { IconButton }

pub view Sources() {
  live set_aside = desk.dossier.sources.count(source => source.is_set_aside)
  live listed = desk.dossier.sources.filter(
    source => panel.selected.map(clip => source.mentions(clip.id)) else true
  )

  if panel.selected is not none {
    <p class="hint">"{@listed.size.with_noun("source mentions", "sources mention")} this clip."</p>
  } else if desk.dossier.sources.is_empty() {
    <p class="hint">
      "Add the catalogues, letters, labels and wills that mention the painting. Every date on the timeline comes from them."
    </p>
  } else if @set_aside > 0 {
    <p class="hint">
      "{@set_aside.with_noun("source is", "sources are")} set aside. Switch one on to see what it does to the timeline."
    </p>
  } else {
    <p class="hint">
      "Every source is in use. Switch one off to see which dates on the timeline rest on it."
    </p>
  }

  <ul class="sources" tabindex="-1">
    for source in @listed.reversed() { <SourceCard source={source}/> }
  </ul>
}

fn delete(source: Source) {
  toasts.show("“{source.title}” was deleted. Undo brings it back.")
  desk.change_as_shown(it => it.remove_source(source.id))
}

view SourceCard(source: Source) {
  live is_disputed =
    desk.contradictions.any(named => named.any(statement => statement.source == source.id))

  <li class="source" class.set-aside={source.is_set_aside} class.disputed={@is_disputed}>
    <header>
      <h3><Citation source={source}/></h3>
      <IconButton
        label="Edit {source.title}"
        icon={icons.pencil}
        on.click={editor.open(:source(source))}
      />
      <IconButton label="Delete {source.title}" icon={icons.trash_2} on.click={delete(source)}/>
      <input
        type="checkbox"
        role="switch"
        aria-label="Use {source.title}"
        checked={not source.is_set_aside}
        on.change={desk.set_aside(source.id, not checked)}
      />
    </header>
    if not source.note.is_empty() { <p class="note">{source.note}</p> }
    <ul class="facts">
      for i, fact in source.facts key i { <li>{wording.sentence(desk.dossier, fact)}</li> }
      if source.facts.is_empty() { <li>"No facts have been taken from it."</li> }
    </ul>
  </li>
}

pub view Citation(source: Source) {
  <span class="citation">
    <b>"{desk.dossier.number_of(source.id)}"</b><cite>{source.title}</cite>
  </span>
}
