// The three tracks under a ruler.
import ../rules/chain
import ../rules/clip { Track }
import ../rules/period
import ../state/viewport
import ./lane { Lane, Stretch }
import ./track { TrackRows }
import ./zoom { ZoomBar }

pub view Timeline() {
  <section class="timeline" aria-label="Timeline">
    <div class="tracks">
      <div class="overlay" aria-hidden="true">
        <Stretch class="era" dates={chain.nazi_era}/>
        for i, tick in viewport.shown.ticks() key i {
          <div class="gridline" style.left="{tick.left}%"></div>
        }
      </div>
      <Ruler/>
      for track in Track.all { <TrackRows track={track}/> }
      <div class="overlay" aria-hidden="true">
        <Playhead/>
      </div>
    </div>
    <footer><ZoomBar/><Legend/></footer>
  </section>
}

view Playhead() {
  <div class="playhead" style.left="{viewport.shown.middle(viewport.day)}%"></div>
}

fn step_by_key(event: KeyEvent) {
  months = if event.shift { 1 } else { 12 }
  match event.key {
    "ArrowLeft" => viewport.step_months(-months)
    "ArrowRight" => viewport.step_months(months)
    "Home" => viewport.go_to(viewport.shown.days().first)
    "End" => viewport.go_to(viewport.shown.days().last)
    else => return
  }

  event.prevent_default()
}

view Ruler() {
  <div class="line ruler">
    <div></div>
    <Lane
      role="slider"
      tabindex="0"
      aria-label="Playhead"
      aria-valuemin={viewport.whole.first}
      aria-valuemax={viewport.whole.last}
      aria-valuenow={period.date_of(viewport.day).year}
      aria-valuetext={period.day_text(viewport.day)}
      on.keydown={step_by_key(event)}
    >
      for i, tick in viewport.shown.ticks() key i {
        <span class="tick" style.left="{tick.left}%">{tick.label}</span>
      }
      <Playhead/>
    </Lane>
  </div>
}

view Legend() {
  <ul class="legend" aria-label="Key">
    <li><i class="key-certain"></i>"Certain"</li>
    <li><i class="key-possible"></i>"Possible"</li>
    <li><i class="key-away"></i>"Away"</li>
    <li><i class="pin"></i>"Dated evidence"</li>
    <li><i class="key-gap"></i>"Gap"</li>
    <li><i class="key-era"></i>"1933–1945"</li>
  </ul>
}
