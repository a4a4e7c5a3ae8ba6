import test_tabs { css, open_tab }
import ../rules/helpers { dated, dossier_of }
import ./browsing { edges, go_to, held, open_dossier }

with test_tabs

test "a source tightens edges on every track, and setting it aside loosens them again" {
  tab = open_tab("/")
  go_to(tab, "1900")
  tab.click("Use Harcourt House inventory, 1908")
  for name in ["Clara Lindauer", "Lindauer household", "Vienna"] {
    expect edges(tab, name).starts_with("Began between 1908 and 9 June 1921.")
  }

  expect held(tab, :place) == "Certain / London"
  tab.click("Use Harcourt House inventory, 1908")
  tab.click("Use Will of Clara Lindauer, 1921")
  expect edges(tab, "Clara Lindauer")
    .starts_with("Began between 27 July 1895 and 17 February 1926.")
  expect held(tab, :place) == "Possible / London or Vienna"
}

test "a contradiction names its sources, and nothing is dated until it's settled" {
  tab = open_tab("/")
  go_to(tab, "1900")
  tab.click("Use Will of Clara Lindauer, 1921")
  tab.click("Use Probate file, Vienna, 1926")
  tab.click("Use A dealer's memoir, 1957")
  expect tab.texts(css(".contradiction cite")) == [
    "Northgate Gallery catalogue, 1895",
    "Undated letter from Clara Lindauer",
    "A dealer's memoir, 1957",
  ]
  expect tab.texts(css(".contradiction .facts li")).last()
    == "Ownership by Clara Lindauer began in 1893."
  expect tab.count(css(".source.disputed")) == 3 and tab.count(css(".pin.disputed")) == 2
  expect tab.is_visible("The evidence contradicts itself.")
    and tab.count(css(".holders, .bar")) == 0

  tab.click("Set aside Northgate Gallery catalogue, 1895")
  expect tab.count(css(".contradiction")) == 0
  expect edges(tab, "Sir Edmund Harcourt") == "Began on 12 March 1881. Ended in 1893."
}

test "of three sources that agree, a contradiction names the newest that's in use" {
  tab = open_tab("/")
  facts = ["1900", "1900", "1900", "1910"].map(year => dated(1, :began, year))
  open_dossier(tab, dossier_of([("Ann", :gift)], facts))
  expect tab.count(css(".contradiction")) == 1
  expect tab.texts(css(".contradiction cite")) == ["S3", "S4"]
  tab.click("Set aside S3")
  expect tab.texts(css(".contradiction cite")) == ["S2", "S4"]
  tab.click("Set aside S4")
  expect tab.count(css(".contradiction")) == 0
}

test "a double click deletes one source, though the next slides under the pointer" {
  tab = open_tab("/")
  spot = tab.bounding_box("Delete A dealer's memoir, 1957")
  tab.double_click("Delete A dealer's memoir, 1957")
  expect tab.count(css(".source")) == 11
  expect tab.bounding_box("Delete Harcourt House inventory, 1908").overlaps(spot)
}
