// The three tracks under a ruler.
import ../rules/chain
import ../rules/clip { Track }
import ../state/viewport
import ./track { TrackRows }

pub view Timeline() {
  <section class="timeline" aria-label="Timeline">
    <div class="tracks">
      <Backdrop/>
      <Ruler/>
      for track in Track.all { <TrackRows track={track}/> }
    </div>
    <Legend/>
  </section>
}

view Backdrop() {
  <div class="overlay" aria-hidden="true">
    <div
      class="era"
      style.left="{viewport.shown.left(chain.nazi_era)}%"
      style.width="{viewport.shown.width(chain.nazi_era)}%"
    ></div>
    for tick in viewport.shown.ticks() { <div class="gridline" style.left="{tick.left}%"></div> }
  </div>
}

view Ruler() {
  <div class="line ruler">
    <div></div>
    <div class="lane">
      for tick in viewport.shown.ticks() {
        <span class="tick" style.left="{tick.left}%">{tick.label}</span>
      }
    </div>
  </div>
}

view Legend() {
  <ul class="legend" aria-label="Key">
    <li><i class="key-certain"></i>"Certain"</li>
    <li><i class="key-possible"></i>"Possible"</li>
    <li><i class="key-gap"></i>"Gap"</li>
    <li><i class="key-era"></i>"1933–1945"</li>
  </ul>
}
