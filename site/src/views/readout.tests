import test_tabs { css, open_tab, wait }
import ../rules/helpers { dated, dossier_of }
import ./browsing { go_to, held, open_dossier }

with test_tabs

test "the playhead says who certainly or possibly had it" {
  tab = open_tab("/")
  go_to(tab, "June 1895")
  expect held(tab, :ownership) == "Certain / Sir Edmund Harcourt"
  expect held(tab, :custody) == "Certain / Northgate Gallery (on loan)"
  expect held(tab, :place) == "Certain / London"
  go_to(tab, "1900")
  expect held(tab, :ownership) == "Possible / Sir Edmund Harcourt or Clara Lindauer"
  go_to(tab, "1940")
  expect held(tab, :place) == "Possible / Vienna or Zürich / or one that isn't recorded"
  go_to(tab, "21 Nov 1968")
  expect held(tab, :ownership) == "Certain / Walter Amsler and Whitlock family"
  expect held(tab, :custody) == "None recorded"
  go_to(tab, "1700")
  expect held(tab, :ownership) == "Not yet painted"
}

test "a date that can't be read leaves the playhead where it was" {
  tab = open_tab("/")
  go_to(tab, "1900")
  go_to(tab, "soon")
  expect tab.value("Playhead date") == "1 January 1900"
  expect tab.has_text(css(".toast"), "Write a date such as")
}

test "the buttons go from one key date to the next" {
  tab = open_tab("/")
  go_to(tab, "1900")
  tab.click("Next key date")
  expect tab.value("Playhead date") == "9 June 1921"
  tab.click("Previous key date")
  expect tab.value("Playhead date") == "27 July 1895"
}

test "playing runs to the end and stops" {
  tab = open_tab("/")
  tab.set_frame_rate(4)
  tab.click("Play")
  wait(2s)
  expect tab.is_visible("Pause")
  wait(24s)
  expect tab.is_visible("Play") and tab.value("Playhead date") == "31 December 2032"
}

test "a place with two clips is named once" {
  tab = open_tab("/")
  open_dossier(
    tab,
    dossier_of([("Paris", :location), ("Paris", :location)], [dated(1, :seen, "5 May 1900")]),
  )
  go_to(tab, "5 May 1900")
  expect held(tab, :place) == "Certain / Paris"
  go_to(tab, "1910")
  expect held(tab, :place) == "Possible / Paris / or one that isn't recorded"
}
