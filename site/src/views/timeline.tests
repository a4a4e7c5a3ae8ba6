import test_tabs { BrowserTab, css, open_blank_tab, open_tab }
import ../rules/exhibitions { lent_on, toured }
import ../rules/helpers { dated, dossier_of, lasted }
import ./browsing { drawn_years, go_to, open_dossier }

with test_tabs

test "clips and gaps are drawn over the years that the evidence gives them" {
  tab = open_tab("/")
  expect tab.texts(css("[data-track=place] .clip .name span"))
    == ["Paris", "London", "Vienna", "Zürich", "Boston", "Chicago"]
  expect drawn_years(tab, `[data-clip="Clara Lindauer"] .starting`) == (1895, 1921)
  expect drawn_years(tab, `[data-clip="Ernst Lindauer"] .solid`) == (1926, 1936)
  expect drawn_years(tab, `[data-clip="Ernst Lindauer"] .ending`) == (1936, 1951)
  expect drawn_years(tab, `[data-clip="Spedition Kranz"] .pin`) == (1936, 1936)
  expect drawn_years(tab, "[data-track=ownership] .gap") == (1936, 1951)
}

test "the playhead follows a drag, and stays when it's let go" {
  tab = open_tab("/")
  year_width = tab.bounding_box("Playhead").width / 164.0
  tab.point_at("Playhead", 5.0, 10.0)
  tab.pointer_down()
  tab.point_at("Playhead", (1940.5 - 1869.0) * year_width, 10.0)
  tab.pointer_up()
  tab.point_at("Playhead", 5.0, 10.0)
  expect tab.value("Playhead date").ends_with("1940")
  expect drawn_years(tab, ".overlay .playhead") == (1940, 1940)
}

test "the arrow keys move the playhead by a year, or with Shift by a month" {
  tab = open_tab("/")
  go_to(tab, "5 May 1900")
  tab.press_in("Playhead", "right")
  tab.press_in("Playhead", "shift+left")
  expect tab.value("Playhead date") == "5 April 1901"
}

test "each part of a bar says its dates" {
  tab = open_tab("/")
  parts: List<Text> = [".starting", ".solid", ".ending"]
  tips = parts.filter_map(part => tab.attribute(css("[data-clip=Vienna] {part}"), "data-tip"))
  expect tips == [
    "Began between 27 July 1895 and 9 June 1921",
    "Certain: 9 June 1921 to 2 October 1936",
    "Ended between 2 October 1936 and April 1951",
  ]
}

test "a loose sighting is pinned at its middle, and makes no day certain" {
  tab = open_tab("/")
  open_dossier(tab, dossier_of([("Ann", :gift)], [dated(1, :seen, "1900 to 1920")]))
  expect drawn_years(tab, ".clip .pin") == (1910, 1910)
  expect tab.count(css(".edge")) == 2 and tab.count(css(".solid")) == 0
}

test "a touch that turns into a scroll lets go of the playhead" {
  tab = open_blank_tab()
  tab.add_touch_screen()
  tab.visit("/")
  tab.finger_down("Playhead", 50.0, 10.0)
  tab.cancel_touch()
  left_at = tab.value("Playhead date")
  tab.point_at("Playhead", 200.0, 10.0)
  expect tab.value("Playhead date") == left_at
}

test "a home keeps one row, and each temporary clip's row is marked" {
  tab = open_tab("/")
  open_dossier(tab, toured())
  expect tab.texts(css(".clip .name > *"))
    == ["House", "Academy", "Loan", "Temporary", "Louvre", "Loan", "Temporary"]
}

fn tips(tab: BrowserTab, parts: Str) -> List<Text> {
  List.filled_by(tab.count(css(parts)), i => {
    tab.attribute(css(":nth-child({i + 1} of {parts})"), "data-tip") else panic("a part has a tip")
  })
}

test "a home's bar is broken for the whole of a tour, and has no gap" {
  tab = open_tab("/")
  open_dossier(tab, toured())
  expect tips(tab, "[data-clip=House] :is(.solid, .doubtful, .away)") == [
    "Certain: 31 December 1900 to 4 May 1912",
    "Certain: 30 September 1912 to 1 January 1930",
    "Away: 5 May 1912 to 29 September 1912",
  ]
  expect tab.count(css(".gap")) == 0
  expect tab.bounding_box(css(".away")).width >= 3.0
}

test "a home's bar is drawn as possible where the painting may be away" {
  tab = open_tab("/")
  open_dossier(tab, lent_on())
  expect tips(tab, "[data-clip=Museum] :is(.solid, .doubtful, .away)") == [
    "Certain: 31 December 1950 to 1 January 1970",
    "Certain: 31 December 1970 to 1 January 1990",
    "May be away: 2 January 1970 to 30 December 1970",
  ]
  expect drawn_years(tab, ".doubtful") == (1970, 1970)
}

test "a home's uncertain edge is broken too, and so is a gap" {
  tab = open_tab("/")
  open_dossier(
    tab,
    dossier_of(
      [("Kent", :location), ("Fife", :location)],
      temporary: [("London", :location)],
      sources: [
        [dated(1, :seen, "1900"), dated(2, :seen, "1950")],
        lasted(3, "1 July 1920", "1 July 1930"),
      ],
    ),
  )
  expect drawn_years(tab, "[data-clip=Kent] .away") == (1920, 1930)
  expect tips(tab, ".gap") == ["Gap between 1900 and June 1920", "Gap between 2 July 1930 and 1950"]
}
