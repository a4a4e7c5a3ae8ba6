import test_tabs { css, open_blank_tab, open_tab }
import ../rules/exhibitions { toured }
import ../rules/helpers { dated, dossier_of }
import ./browsing { drawn_years, go_to, open_dossier }

with test_tabs

test "clips and gaps are drawn over the years that the evidence gives them" {
  tab = open_tab("/")
  expect tab.texts(css("[data-track=place] .clip .name span"))
    == ["Paris", "London", "Vienna", "Zürich", "Boston"]
  expect drawn_years(tab, `[data-clip="Clara Lindauer"] .starting`) == (1895, 1921)
  expect drawn_years(tab, `[data-clip="Ernst Lindauer"] .solid`) == (1926, 1936)
  expect drawn_years(tab, `[data-clip="Ernst Lindauer"] .ending`) == (1936, 1951)
  expect drawn_years(tab, `[data-clip="Spedition Kranz"] .pin`) == (1936, 1936)
  expect drawn_years(tab, "[data-track=ownership] .gap") == (1936, 1951)
}

test "the playhead follows a drag, and stays when it's let go" {
  tab = open_tab("/")
  year_width = tab.bounding_box("Playhead").width / 164.0
  tab.point_at("Playhead", 5.0, 10.0)
  tab.pointer_down()
  tab.point_at("Playhead", (1940.5 - 1869.0) * year_width, 10.0)
  tab.pointer_up()
  tab.point_at("Playhead", 5.0, 10.0)
  expect tab.value("Playhead date").ends_with("1940")
  expect drawn_years(tab, ".overlay .playhead") == (1940, 1940)
}

test "the arrow keys move the playhead by a year, or with Shift by a month" {
  tab = open_tab("/")
  go_to(tab, "5 May 1900")
  tab.press_in("Playhead", "right")
  tab.press_in("Playhead", "shift+left")
  expect tab.value("Playhead date") == "5 April 1901"
}

test "each part of a bar says its dates" {
  tab = open_tab("/")
  parts: List<Text> = [".starting", ".solid", ".ending"]
  tips = parts.filter_map(part => tab.attribute(css("[data-clip=Vienna] {part}"), "data-tip"))
  expect tips == [
    "Began between 27 July 1895 and 9 June 1921",
    "Certain: 9 June 1921 to 2 October 1936",
    "Ended between 2 October 1936 and April 1951",
  ]
}

test "a loose sighting is pinned at its middle, and makes no day certain" {
  tab = open_tab("/")
  open_dossier(tab, dossier_of([("Ann", :gift)], [dated(1, :seen, "1900 to 1920")]))
  expect drawn_years(tab, ".clip .pin") == (1910, 1910)
  expect tab.count(css(".edge")) == 2 and tab.count(css(".solid")) == 0
}

test "a touch that turns into a scroll lets go of the playhead" {
  tab = open_blank_tab()
  tab.add_touch_screen()
  tab.visit("/")
  tab.finger_down("Playhead", 50.0, 10.0)
  tab.cancel_touch()
  left_at = tab.value("Playhead date")
  tab.point_at("Playhead", 200.0, 10.0)
  expect tab.value("Playhead date") == left_at
}

test "a home keeps one row, and each trip's row says that it's temporary" {
  tab = open_tab("/")
  open_dossier(tab, toured())
  expect tab.texts(css(".clip .name > *"))
    == ["House", "Academy", "Loan", "Temporary", "Louvre", "Loan", "Temporary"]
}
