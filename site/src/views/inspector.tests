import test_tabs { css, open_tab }

with test_tabs

test "a clip's limits name their sources, even those that never mention it" {
  tab = open_tab("/")
  tab.click("Ownership by Clara Lindauer")
  expect tab.texts(css(".limit button, .limit cite")) == [
    "27 July 1895", "Northgate Gallery catalogue, 1895", "Probate file, Vienna, 1926",
    "9 June 1921", "Will of Clara Lindauer, 1921",
    "17 February 1926", "Probate file, Vienna, 1926",
    "17 February 1926", "Probate file, Vienna, 1926",
  ]
  expect tab.texts(css(".source .citation b")) == ["12", "5", "4", "3"]
  tab.click(css(".limit button", text: "9 June 1921"))
  expect tab.value("Playhead date") == "9 June 1921"
  tab.click("Show all the evidence")
  expect tab.count(css(".source")) == 12
}

test "the limits follow the evidence as it's switched" {
  tab = open_tab("/")
  tab.click("Ownership by Whitlock family")
  expect tab.texts(css(".limit button, .limit em"))[2..] == ["1 January 2026", "No limit yet"]
  tab.click("Use Whitlock family papers")
  expect tab.texts(css(".limit button, .limit em"))[2..] == ["21 November 1968", "No limit yet"]
}
