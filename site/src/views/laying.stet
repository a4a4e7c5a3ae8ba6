// The lane beside a track's title, where dragging lays a new clip.
import page
import extra/sortable/dragging
import ../rules/clip { Track }
import ../rules/clip_entry { ClipEntry }
import ../rules/period
import ../state/editor
import ../state/viewport
import ./lane { Stretch }

fn year_at(fraction: F64) -> Int { period.date_of(viewport.shown.day_at(fraction)).year }

// A drag gives only years, since a hand on a mouse doesn't mean any one day.
pub view LayingLane(track: Track, children: view()) {
  var pressed_year = 0
  var pointed_year = 0
  live first = min(@pressed_year, @pointed_year)
  live last = max(@pressed_year, @pointed_year)
  live drag = dragging.drag<Int>(
    on.lift: lift(value),
    on.follow: follow(),
    on.drop: editor.open(:new_clip(ClipEntry {
      ..ClipEntry(track),
      began: "{@first}",
      ended: "{@last}",
    })),
  )

  task abandon_at_escape {
    run while @drag.is_lifted

    await Window.wait_for_key("Escape")
    @drag.stop()
  }

  fn lift(year: Int) {
    @pressed_year = year
    follow()
  }

  fn follow() {
    lane = page.rect(".laying") else return
    @pointed_year = year_at((@drag.pointer.x - lane.x) / lane.width)
  }

  <div
    class="lane laying"
    on.pointerdown={@drag.begin(year_at(event.x / event.width), event.handle)}
    on.touchmove={if @drag.is_lifted { event.prevent_default() }}
  >
    <span class="invitation">"Drag here to lay a clip"</span>
    children()
    if @drag.is_lifted and period.years(@first, @last) is some(dates) {
      <Stretch class="sketch" dates={dates} data-years="{dates}"/>
    }
  </div>
}
