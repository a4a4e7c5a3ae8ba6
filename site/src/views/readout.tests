import test_tabs { BrowserTab, css, open_tab, wait }
import ../rules/exhibitions { academy, exhibited, house, lent_on, summer_show, toured }
import ../rules/helpers { dated, dossier_of }
import ./browsing { go_to, held, open_dossier }

with test_tabs

test "the playhead says who certainly or possibly had it" {
  tab = open_tab("/")
  go_to(tab, "June 1895")
  expect held(tab, :ownership) == "Certain / Sir Edmund Harcourt"
  expect held(tab, :custody) == "Certain / Northgate Gallery (on loan)"
  expect held(tab, :place) == "Certain / London"
  go_to(tab, "1900")
  expect held(tab, :ownership) == "Possible / Sir Edmund Harcourt or Clara Lindauer"
  go_to(tab, "1940")
  expect held(tab, :place) == "Possible / Vienna or Zürich / or one that isn't recorded"
  go_to(tab, "21 Nov 1968")
  expect held(tab, :ownership) == "Certain / Walter Amsler and Whitlock family"
  expect held(tab, :custody) == "None recorded"
  go_to(tab, "1700")
  expect held(tab, :ownership) == "Not yet painted"
}

test "a date that can't be read leaves the playhead where it was" {
  tab = open_tab("/")
  go_to(tab, "1900")
  go_to(tab, "soon")
  expect tab.value("Playhead date") == "1 January 1900"
  expect tab.has_text(css(".toast"), "Write a date such as")
}

test "the buttons go from one key date to the next" {
  tab = open_tab("/")
  go_to(tab, "1900")
  tab.click("Next key date")
  expect tab.value("Playhead date") == "9 June 1921"
  tab.click("Previous key date")
  expect tab.value("Playhead date") == "27 July 1895"
}

test "playing runs to the end and stops" {
  tab = open_tab("/")
  tab.set_frame_rate(4)
  tab.click("Play")
  wait(2s)
  expect tab.is_visible("Pause")
  wait(24s)
  expect tab.is_visible("Play") and tab.value("Playhead date") == "31 December 2032"
}

test "a place with two clips is named once" {
  tab = open_tab("/")
  open_dossier(
    tab,
    dossier_of([("Paris", :location), ("Paris", :location)], [dated(1, :seen, "5 May 1900")]),
  )
  go_to(tab, "5 May 1900")
  expect held(tab, :place) == "Certain / Paris"
  go_to(tab, "1910")
  expect held(tab, :place) == "Possible / Paris / or one that isn't recorded"
}

fn keeper_on(tab: BrowserTab, date: Str) -> Text {
  go_to(tab, date)
  held(tab, :custody)
}

test "the painting goes to an exhibition and comes home, whatever is said of the home's year" {
  tab = open_tab("/")
  open_dossier(tab, exhibited([
    summer_show,
    each([], [dated(house, :seen, "1912")], [dated(house, :throughout, "1912")]),
  ]))
  expect keeper_on(tab, "1 January 1910") == "Certain / House"
  expect keeper_on(tab, "4 May 1912") == "Certain / House and Academy (on loan)"
  expect keeper_on(tab, "1 June 1912") == "Certain / Academy (on loan) / away from House"
  expect keeper_on(tab, "27 July 1912") == "Certain / House and Academy (on loan)"
  expect keeper_on(tab, "1 January 1920") == "Certain / House"
}

test "a home is only possible while a temporary clip may have lasted, until a record brings it back" {
  tab = open_tab("/")
  open_dossier(tab, exhibited([
    [dated(academy, :seen, "1912")],
    [dated(house, :seen, "9 June 1921")],
  ]))
  expect keeper_on(tab, "9 June 1921")
    == "Certain / House / and possibly Academy (on loan) that day"
  expect keeper_on(tab, "1 January 1925") == "Certain / House"
  tab.click("Use S4")
  expect keeper_on(tab, "1 January 1925") == "Possible / House or Academy (on loan)"
}

test "there's no homecoming within a tour" {
  tab = open_tab("/")
  open_dossier(tab, toured())
  expect keeper_on(tab, "27 July 1912")
    == "Certain / Academy (on loan) and Louvre (on loan) / away from House"
  expect keeper_on(tab, "1 October 1912") == "Certain / House"
}

test "a long loan can be lent on" {
  tab = open_tab("/")
  open_dossier(tab, lent_on())
  expect keeper_on(tab, "31 December 1969") == "Certain / Museum (on loan)"
  expect keeper_on(tab, "1 June 1970") == "Possible / Museum (on loan) or Tate (on loan)"
  expect keeper_on(tab, "1 January 1971") == "Certain / Museum (on loan)"
}

test "the example goes to an exhibition out of town, and its owner stays the same" {
  tab = open_tab("/")
  go_to(tab, "1995")
  expect Track.all.map(track => held(tab, track)) == [
    "Certain / Whitlock family",
    "Certain / Lake Museum (on loan) / away from Whitlock household",
    "Certain / Chicago / away from Boston",
  ]
  go_to(tab, "1996")
  expect Track.all.map(track => held(tab, track))
    == ["Certain / Whitlock family", "Certain / Whitlock household", "Certain / Boston"]
}
