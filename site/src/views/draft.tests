import test_tabs { css, open_tab, role }

with test_tabs

test "the draft follows the evidence, and is copied with its sources" {
  tab = open_tab("/")
  tab.click("Use Harcourt House inventory, 1908")
  tab.click(role(:tab, "Provenance"))
  sale = "Clara Lindauer, purchased from the above between 1908 and 9 June 1921. [3, 4, 5]"
  expect tab.texts(css(".draft p"))[2] == sale
  expect tab.count(css("[data-tone=nazi_era_gap]")) == 1
  tab.click("Copy as text")
  copied = tab.copied() else panic("nothing was copied")
  expect copied.contains("\n{sale}\n") and copied.ends_with("[10] Harcourt House inventory, 1908\n")
}

test "without the letter, the sale becomes a gap" {
  tab = open_tab("/")
  tab.click("Use Undated letter from Clara Lindauer")
  tab.click(role(:tab, "Provenance"))
  expect tab.texts(css(".draft p"))[2..4] == [
    "[Gap: no direct transfer from Sir Edmund Harcourt to Clara Lindauer is documented. Others may have owned it between 27 July 1895 and 9 June 1921.]",
    "Clara Lindauer, purchased between 27 July 1895 and 9 June 1921. [4, 5]",
  ]
}

test "nothing is drafted from evidence that contradicts itself" {
  tab = open_tab("/")
  tab.click("Use A dealer's memoir, 1957")
  tab.click(role(:tab, "Provenance"))
  expect tab.count(css(".draft")) == 0
  tab.click("Set aside A dealer's memoir, 1957")
  expect tab.count(css(".draft")) == 1
}
