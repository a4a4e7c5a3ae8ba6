// What the panel beside the timeline shows.
import ../rules/clip { Clip }
import ./desk

pub table Tab | title: Str {
  evidence    | "Evidence"
  provenance  | "Provenance"
}

pub var tab = Tab.evidence
var selected_id: Int? = none

pub live selected: Clip? = if @selected_id is some(id) { desk.dossier.clip(id) } else { none }

pub fn select(clip: Int) {
  @selected_id = clip
  @tab = :evidence
  reveal_top()
}

pub fn deselect() { @selected_id = none }

pub fn show_newest_source() {
  newest = desk.dossier.sources.last() else return
  if @selected_id is some(clip) and not newest.mentions(clip) { deselect() }
  @tab = :evidence
  reveal_top()
}

// The panel may have been scrolled, and on a phone it's below the timeline.
pub fn reveal_top() { Window.scroll_into_view("panel-top") }

pub fn show(chosen: Tab) { @tab = chosen }

task start_afresh {
  restart on desk.open_id

  (@tab, @selected_id) = (:evidence, none)
}
