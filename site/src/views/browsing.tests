// Steps and questions that the page tests share.
import json
import test_tabs { BrowserTab, css, open_blank_tab, role }
import ../rules/clip { Name, Track }
import ../rules/dossier { Dossier }
import ../rules/helpers { dated, dossier_of }

// These switch two sources of the example. The will starts on, and the inventory off.
pub const will = "Use Will of Clara Lindauer, 1921"
pub const inventory = "Use Harcourt House inventory, 1908"

// Measures a drawn piece against the ruler's own labels, and gives the years at its two ends.
pub fn drawn_years(tab: BrowserTab, selector: Str) -> (Int, Int) {
  labels = tab.texts(css(".tick"))
  (first, last) = (labels[0], labels[labels.size - 1])
  origin = tab.bounding_box(css(".tick", text: first)).x
  (first_year, last_year) = (first.to_float() else 0.0, last.to_float() else 0.0)
  year_width = (tab.bounding_box(css(".tick", text: last)).x - origin) / (last_year - first_year)
  piece = tab.bounding_box(css(selector))
  years = [piece.x, piece.x + piece.width].map(
    x => (first_year + (x - origin) / year_width).floor().to_int_clamped(0, 9999)
  )
  (years[0], years[1])
}

pub fn go_to(tab: BrowserTab, date: Str) {
  tab.type("Playhead date", date)
  tab.press("enter")
}

pub fn held(tab: BrowserTab, track: Track) -> Text {
  cell = ".holders[data-track={track.name}]"
  tab.texts(css("{cell} .standing, {cell} p")).join(" / ")
}

pub fn edges(tab: BrowserTab, clip_name: Str) -> Text {
  tab.attribute(css("[data-clip=\"{clip_name}\"] .bar"), "aria-label")
    else panic("a bar has a label")
}

// A small painting by Vermeer, with one owner and the sources S1 and S2.
pub fn study(title: Name) -> Dossier {
  var dossier = dossier_of([("Ann", :gift)], [dated(1, :seen, "1900"), dated(1, :seen, "1910")])
  dossier.painting.title = title
  dossier.painting.artist = "Vermeer"
  dossier
}

// Opens the page in a browser that has this text where the shelf is kept.
pub fn open_with_shelf(saved: Str, browser: Str = "tab") -> BrowserTab {
  tab = open_blank_tab(browser: browser)
  tab.store(:local, "paintings", saved)
  tab.visit("/")
  tab
}

pub fn open_file(tab: BrowserTab, contents: [u8]) {
  tab.add_file("dossier.json", "application/json", contents)
  tab.type("Open a dossier", "dossier.json")
}

pub fn open_dossier(tab: BrowserTab, dossier: Dossier) { open_file(tab, json.encode(dossier)) }

pub fn choose_from_menu(tab: BrowserTab, item: Str) {
  tab.click("Paintings")
  tab.click(item)
}

pub fn painting_titles(tab: BrowserTab) -> List<Text> {
  tab.click("Paintings")
  titles = tab.texts(role(:menuitemradio))
  tab.press("escape")
  titles
}

pub fn open_painting(tab: BrowserTab, title: Str) {
  choose_from_menu(tab, role(:menuitemradio, title))
}

pub fn start_painting(tab: BrowserTab, title: Str) {
  choose_from_menu(tab, "New painting…")
  tab.type("Title", title)
  tab.click("Save")
}

pub fn delete_painting(tab: BrowserTab) {
  choose_from_menu(tab, "Delete this painting…")
  tab.click("Delete")
}
