// Steps and questions that the page tests share.
import json
import test_tabs { BrowserTab, css }
import ../rules/clip { Track }
import ../rules/dossier { Dossier }

// Measures a drawn piece against the ruler's own labels, and gives the years at its two ends.
pub fn drawn_years(tab: BrowserTab, selector: Str) -> (Int, Int) {
  labels = tab.texts(css(".tick"))
  (first, last) = (labels[0], labels[labels.size - 1])
  origin = tab.bounding_box(css(".tick", text: first)).x
  (first_year, last_year) = (first.to_float() else 0.0, last.to_float() else 0.0)
  year_width = (tab.bounding_box(css(".tick", text: last)).x - origin) / (last_year - first_year)
  piece = tab.bounding_box(css(selector))
  years = [piece.x, piece.x + piece.width].map(
    x => (first_year + (x - origin) / year_width).floor().to_int_clamped(0, 9999)
  )
  (years[0], years[1])
}

pub fn go_to(tab: BrowserTab, date: Str) {
  tab.type("Playhead date", date)
  tab.press("enter")
}

pub fn held(tab: BrowserTab, track: Track) -> Text {
  cell = ".holders[data-track={track.name}]"
  tab.texts(css("{cell} .standing, {cell} p")).join(" / ")
}

pub fn edges(tab: BrowserTab, clip_name: Str) -> Text {
  tab.attribute(css("[data-clip=\"{clip_name}\"] .bar"), "aria-label")
    else panic("a bar has a label")
}

pub fn open_dossier(tab: BrowserTab, dossier: Dossier) {
  tab.add_file("dossier.json", "application/json", json.encode(dossier))
  tab.type("Open a dossier", "dossier.json")
}
