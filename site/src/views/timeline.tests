import test_tabs { css, open_tab }
import ./browsing { drawn_years }

with test_tabs

test "clips and gaps are drawn over the years that the evidence gives them" {
  tab = open_tab("/")
  expect tab.texts(css("[data-track=place] .clip .name span"))
    == ["Paris", "London", "Vienna", "Zürich", "Boston"]
  expect drawn_years(tab, `[data-clip="Clara Lindauer"] .starting`) == (1895, 1921)
  expect drawn_years(tab, `[data-clip="Ernst Lindauer"] .solid`) == (1926, 1936)
  expect drawn_years(tab, `[data-clip="Ernst Lindauer"] .ending`) == (1936, 1951)
  expect drawn_years(tab, "[data-track=ownership] .gap") == (1936, 1951)
}
