// The playhead's date, and who had the painting then.
import icons
import widgets/toasts
import ../rules/chronology { Chronology }
import ../rules/clip { Track }
import ../rules/holders
import ../rules/period { Day }
import ../rules/typed_period
import ../state/desk
import ../state/panel
import ../state/viewport
import ./parts { IconButton }

pub view Readout() {
  <section class="readout" aria-label="At the playhead">
    <Transport/>
    if desk.chronology is some(found) {
      for track in Track.all {
        <div class="holders" data-track={track}><Holders found={found} track={track}/></div>
      }
    } else {
      <div class="withheld">
        <p>
          <b>"The evidence contradicts itself."</b>
          "No dating fits it, so dates and holders are withheld."
        </p>
        <button on.click={panel.reveal_top()}>"Show the sources"</button>
      </div>
    }
  </section>
}

fn go_to_typed(typed: Str) {
  if typed_period.parse(typed) is some(dates) {
    viewport.go_to(if dates.has_start() { dates.first } else { dates.last })
  } else {
    toasts.show("Write a date such as 1912, May 1912 or 14 May 1912.")
  }
}

view Transport() {
  live milestones: List<Day> = desk.chronology?.milestones() else []
  live previous = @milestones.last_where(day => day < viewport.day)
  live next = @milestones.first_where(day => day > viewport.day)

  <div class="transport">
    <input
      aria-label="Playhead date"
      value={period.day_text(viewport.day)}
      on.focus={viewport.go_to(viewport.day)}
      on.change={go_to_typed(value)}
    />
    <div>
      <IconButton
        label="Previous key date"
        disabled={@previous is none}
        on.click={viewport.go_to(@previous else return)}
        icon={icons.skip_back}
      />
      <IconButton
        label={if viewport.is_playing { "Pause" } else { "Play" }}
        on.click={viewport.play_or_pause()}
        icon={if viewport.is_playing { icons.pause } else { icons.play }}
      />
      <IconButton
        label="Next key date"
        disabled={@next is none}
        on.click={viewport.go_to(@next else return)}
        icon={icons.skip_forward}
      />
    </div>
  </div>
}

// Someone who had the painting twice has two clips, but is named once.
fn names(found: Chronology, positions: [Size]) -> List<Text> {
  var listed = List<Text>()
  for at in positions {
    clip = found.clips[at]
    name = if clip.kind == :loan { "{clip.name} (on loan)" } else { "{clip.name}" }
    if not listed.has(name) { listed.push(name) }
  }

  listed
}

view Holders(found: Chronology, track: Track) {
  live here = holders.on_day(found, track, viewport.day)
  live certain = names(found, @here.certain)
  live possible = names(found, @here.possible).filter(name => not @certain.has(name))
  live homes = Set.of(@here.away_from.map(at => "{found.clips[at].name}")).keys()
  live made = found.made().first

  <h3>
    {track.role}
    if not @certain.is_empty() {
      <span class="standing certain">"Certain"</span>
    } else if not @possible.is_empty() {
      <span class="standing">"Possible"</span>
    }
  </h3>
  if not @certain.is_empty() {
    <p class="certain">{@certain.join(" and ")}</p>
    if not @possible.is_empty() {
      <p class="unknown">"and possibly {@possible.join(" or ")} that day"</p>
    }
  } else if not @possible.is_empty() {
    choices = @possible.join(" or ")
    <p class.long={choices.size > 40}>{choices}</p>
    if @here.is_in_gap { <p class="unknown">"or one that isn't recorded"</p> }
  } else {
    <p class="unknown">
      if viewport.day < @made { "Not yet painted" } else { "None recorded" }
    </p>
  }
  if not @homes.is_empty() { <p class="unknown">"away from {@homes.join(" and ")}"</p> }
}
