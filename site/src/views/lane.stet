// The strip of a row that time runs along.
import ../rules/period { Period }
import ../state/viewport

// Pressing or dragging in a lane moves the playhead.
pub view Lane(children: view(), ...div) {
  var is_held = false

  fn follow(event: PointerEvent) {
    if @is_held { viewport.go_to(viewport.shown.day_at(event.x / event.width)) }
  }

  <div
    class="lane"
    on.pointerdown={
      @is_held = event.button == 0
      follow(event)
    }
    on.pointermove={follow(event)}
    on.pointerup={@is_held = false}
    on.pointercancel={@is_held = false}
    ...
  >
    children()
  </div>
}

// A stretch glides when the evidence moves it. Its key makes it jump with the ruler at a zoom.
pub view Stretch(dates: Period, ...div) {
  <div
    key={viewport.shown}
    style.left="{viewport.shown.left(dates)}%"
    style.width="{viewport.shown.width(dates)}%"
    ...
  ></div>
}
