// The controls that choose which years the timeline shows.
import icons
import widgets/range_slider { Range }
import ../rules/scale { Scale }
import ../state/viewport
import ./parts { IconButton }

pub view ZoomBar() {
  live shown = Range { low: viewport.shown.first, high: viewport.shown.last }
  live is_whole = viewport.shown == viewport.whole

  // The slider needs a var of its own to edit.
  var thumbs = @shown

  task follow_zoom {
    restart on @shown

    @thumbs = @shown
  }

  <div class="line zoom tools">
    <div class="name">
      <span>"{@shown.low}–{@shown.high}"</span>
      <div>
        <IconButton
          label="Zoom out"
          icon={icons.zoom_out}
          disabled={@is_whole}
          on.click={viewport.zoom_out()}
        />
        <IconButton
          label="Zoom in"
          icon={icons.zoom_in}
          disabled={@shown.low == @shown.high}
          on.click={viewport.zoom_in()}
        />
        <IconButton
          label="Show all the years"
          icon={icons.move_horizontal}
          disabled={@is_whole}
          on.click={viewport.show(viewport.whole)}
        />
      </div>
    </div>
    <range_slider.Slider
      aria-label="Years shown"
      low_label="First year"
      high_label="Last year"
      min={viewport.whole.first}
      max={viewport.whole.last}
      value={edit @thumbs}
      on.input={viewport.show(Scale { first: @thumbs.low, last: @thumbs.high })}
    />
  </div>
}
