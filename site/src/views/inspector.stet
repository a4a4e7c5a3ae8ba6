// Shows the selected clip's limits, and the sources that each one rests on.
import icons
import widgets/toasts
import ../rules/chronology { Span }
import ../rules/clip { Clip }
import ../rules/dossier { position }
import ../rules/evidence { DateVerb }
import ../rules/grounds
import ../rules/period { Day, Period }
import ../rules/wording
import ../state/desk
import ../state/editor
import ../state/panel
import ../state/viewport
import ./parts { IconButton }
import ./sources { Citation }

fn span_of(clip: Clip) -> Span? {
  found = try desk.chronology
  found.span(try position(found.clips, clip.id))
}

fn delete(clip: Clip) {
  toasts.show("{clip.name} was deleted, with the facts about it. Undo brings them back.")
  desk.change_as_shown(it => it.remove_clip(clip.id))
}

pub view Inspector(clip: Clip) {
  <section class="inspector" data-track={clip.track()} aria-label="Selected clip">
    <header>
      <h2>{wording.subject(desk.dossier, clip.id)}</h2>
      <IconButton label="Edit this clip" icon={icons.pencil} on.click={editor.open(:clip(clip))}/>
      <IconButton label="Delete this clip" icon={icons.trash_2} on.click={delete(clip)}/>
      <IconButton label="Show all the evidence" icon={icons.x} on.click={panel.deselect()}/>
    </header>
    if span_of(clip) is some(span) {
      <Edge clip={clip.id} verb={:began} range={span.start}/>
      <Edge clip={clip.id} verb={:ended} range={span.end}/>
    }
  </section>
}

view Edge(clip: Int, verb: DateVerb, range: Period) {
  live behind = grounds.of(desk.dossier.clips, desk.statements, clip, verb, range)

  <h3>{verb.words}</h3>
  <div class="limits">
    <Limit label="No earlier than" day={range.first} sources={@behind.earliest}/>
    <Limit label="No later than" day={range.last} sources={@behind.latest}/>
  </div>
}

view Limit(label: Str, day: Day, sources: List<Int>) {
  <div class="limit">
    <small>{label}</small>
    if sources.is_empty() {
      <em>"No limit yet"</em>
    } else {
      <button class="link" data-tip="Move the playhead here" on.click={viewport.go_to(day)}>
        {period.day_text(day)}
      </button>
      for source in sources.filter_map(id => desk.dossier.source(id)) {
        <Citation source={source}/>
      }
    }
  </div>
}
