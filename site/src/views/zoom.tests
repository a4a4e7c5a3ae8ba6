import test_tabs { css, open_tab }
import ./browsing { drawn_years, go_to }

with test_tabs

test "zooming centers on the playhead, and the view follows it" {
  tab = open_tab("/")
  go_to(tab, "1940")
  tab.click("Zoom in")
  tab.click("Zoom in")
  expect (tab.value("First year"), tab.value("Last year")) == ("1920", "1960")
  go_to(tab, "1875")
  expect tab.is_visible("1869–1909")
  tab.click("Show all the years")
  expect tab.is_visible("1869–2032") and tab.is_disabled("Zoom out")
}

test "the slider chooses the years, and clips keep their dates" {
  tab = open_tab("/")
  tab.type("First year", "1920")
  tab.type("Last year", "1960")
  expect tab.is_visible("1920–1960")
  expect drawn_years(tab, `[data-clip="Ernst Lindauer"] .ending`) == (1936, 1951)
}

test "the slider stretches to reach a date beyond the evidence" {
  tab = open_tab("/")
  go_to(tab, "1700")
  expect tab.value("First year") == "1700"
  expect drawn_years(tab, `[data-clip="Clara Lindauer"] .starting`) == (1895, 1921)
}

test "a view of two years labels the months of both" {
  tab = open_tab("/")
  tab.type("First year", "1920")
  tab.type("Last year", "1921")
  expect tab.texts(css(".tick")) == ["1920", "Apr", "Jul", "Oct", "1921", "Apr", "Jul", "Oct"]
}
