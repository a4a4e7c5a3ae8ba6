// One track: a heading with its gaps, and then a row for each clip.
import icons
import ../rules/chain
import ../rules/chronology { Span }
import ../rules/clip { Clip, Track }
import ../rules/clip_entry { ClipEntry }
import ../rules/evidence { Statement }
import ../rules/marked_gaps
import ../rules/period { Period }
import ../rules/shading { Shading }
import ../rules/wording
import ../state/desk
import ../state/editor
import ../state/panel
import ../state/viewport
import ./lane { Lane, Stretch }
import ./laying { LayingLane }
import ./parts { IconButton }

// A clip has no span while the evidence contradicts itself.
data Row { key id: Int, clip: Clip, span: Span?, shading: Shading, is_unplaced: Bool }

fn rows(track: Track) -> List<Row> {
  match desk.verdict {
    :agreed(found) | :disputed(_, found) => {
      orders = [chain.of(found, track), chain.of(found, track, sort: :temporary)]
      orders.flat_map(order => (order.placed + order.unplaced).map(at => {
        clip = found.clips[at]
        span = desk.chronology?.span(at)
        is_unplaced = span is not none and order.unplaced.has(at)
        Row { id: clip.id, clip, span, shading: shading.of(found, at), is_unplaced }
      }))
    }
  }
}

pub view TrackRows(track: Track) {
  live listed = rows(track)
  live gaps: List<Period> = desk.chronology.map(found => marked_gaps.on_track(found, track)) else []

  <section class="track" data-track={track} aria-label={track.title}>
    <div class="line heading">
      <div class="name">
        <h3>{track.title}</h3>
        <IconButton
          label="Add {track.role.lower_ascii()}"
          icon={icons.plus}
          on.click={editor.open(:new_clip(ClipEntry(track)))}
        />
      </div>
      <LayingLane track={track}>
        for i, dates in @gaps key i {
          <Stretch dates={dates} class="gap" data-tip="Gap {wording.stretch(dates)}"/>
        }
      </LayingLane>
    </div>
    for row in @listed { <ClipRow row={row}/> }
  </section>
}

view ClipRow(row: Row) {
  live statements = desk.statements.filter(statement => statement.fact.mentions(row.id))
  live is_selected = panel.selected?.id == row.id
  live is_disputed = @statements.any(statement => desk.is_disputed(statement))

  <div
    class="line clip"
    class.disputed={@is_disputed}
    class.selected={@is_selected}
    data-clip={row.clip.name}
  >
    <button
      class="plain name"
      aria-label={wording.subject(desk.dossier, row.id)}
      aria-description={if row.clip.is_temporary { "Temporary" } else { none }}
      aria-pressed={@is_selected}
      on.click={if @is_selected { panel.deselect() } else { panel.select(row.id) }}
    >
      <span>"{row.clip.name}{wording.repeat_mark(desk.dossier, row.clip)}"</span>
      if row.is_unplaced {
        <small>"Order open"</small>
      } else if row.clip.track() == :custody and row.clip.kind != :possession {
        <small>{row.clip.kind.label}</small>
      }
      if row.clip.is_temporary { <small class="temporary">"Temporary"</small> }
    </button>
    <Lane>
      if row.span is some(span) {
        // The row's name is the same control for the keyboard.
        <div
          role="presentation"
          on.pointerdown={event.stop_propagation()}
          on.click={panel.select(row.id)}
        >
          <Bar span={span} parts={row.shading}/>
        </div>
      }
      for i, statement in @statements key i { <Pin statement={statement}/> }
    </Lane>
  </div>
}

// A pin marks the date that a source gives, or the middle of a loose one.
view Pin(statement: Statement) {
  dates = statement.fact.dates() else return
  source = desk.dossier.source(statement.source) else return

  <div
    class="pin"
    class.disputed={desk.is_disputed(statement)}
    style.left="{viewport.shown.middle(dates.landmark())}%"
    data-number={desk.dossier.number_of(source.id)}
    data-tip="{source.title}: {wording.sentence(desk.dossier, statement.fact)}"
  ></div>
}

// Each uncertain edge is a wedge, like a fade in a film editor, and what's certain is solid.
view Bar(span: Span, parts: Shading) {
  live absences = parts.away.map(dates => " Away: {dates}.").join("")
  live summary = "Began {span.start.phrase()}. Ended {span.end.phrase()}.{@absences}"

  <div class="bar" role="img" aria-label={@summary}>
    <Stretch
      dates={span.start}
      class="edge starting"
      class.open={not span.start.has_start()}
      data-tip="Began {span.start.phrase()}"
    />
    <Stretch
      dates={span.end}
      class="edge ending"
      class.open={not span.end.has_end()}
      data-tip="Ended {span.end.phrase()}"
    />
    for i, dates in parts.certain key i {
      <Stretch dates={dates} class="solid" data-tip="Certain: {dates}"/>
    }
    for i, dates in parts.doubtful key i {
      <Stretch dates={dates} class="doubtful" data-tip="May be away: {dates}"/>
    }
    for i, dates in parts.away key i {
      <Stretch dates={dates} class="away" data-tip="Away: {dates}"/>
    }
  </div>
}
