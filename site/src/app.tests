import test_tabs { css, open_tab, role }
import ./rules/large
import ./views/browsing { edges, go_to, held, open_dossier, start_painting }

with test_tabs

test "README.md's example goes from a new painting to its draft" {
  tab = open_tab("/")
  start_painting(tab, "Pears")
  tab.click("Add owner")
  tab.type("Name", "Ann")
  tab.type("Recorded", "4 May 1895")
  tab.type("According to", "Catalogue")
  tab.click("Save")

  tab.click("Add owner")
  tab.type("Name", "Bea")
  tab.type("How they came to have it", "Purchase")
  tab.type("Recorded", "9 June 1921")
  tab.type("Directly follows", "Ann")
  tab.type("According to", "Will")
  tab.click("Save")

  go_to(tab, "1910")
  expect held(tab, :ownership) == "Possible / Ann or Bea"
  tab.click(role(:tab, "Provenance"))
  expect tab.texts(css(".draft h2, .draft p")) == [
    "Provenance",
    "[Gap: no earlier owner is established. Others may have owned it up to 4 May 1895.] [1]",
    "Ann, acquired by 4 May 1895. [1, 2]",
    "Bea, purchased from the above between 4 May 1895 and 9 June 1921; until at least 9 June 1921. [1, 2]",
    "[No later owner is established. Others may have owned it from 9 June 1921 on. This overlaps 1933–1945.] [2]",
    "Sources",
    "[1] Catalogue",
    "[2] Will",
  ]
}

test "shortcuts work on the page, but not behind a form" {
  tab = open_tab("/")
  tab.click("Use Harcourt House inventory, 1908")
  tab.press("e")
  tab.press_in("Add a fact", "control+z")
  tab.click("Cancel")
  expect tab.is_checked("Use Harcourt House inventory, 1908")
  tab.press("control+z")
  expect not tab.is_checked("Use Harcourt House inventory, 1908")
  tab.press("?")
  expect tab.texts(css("dialog h2")) == ["How it works"]
  expect tab.has_text(css("dialog"), "Mark a trip as temporary")
}

test "the page and its largest form fit a phone" {
  tab = open_tab("/")
  tab.resize(360, 740)
  expect not tab.overflows_horizontally(css("html"))
  tab.click("Edit Whitlock family papers")
  expect not tab.overflows_horizontally(css("dialog"))
}

test "random use never panics" {
  set_time_limit(300s)
  tab = open_tab("/")
  tab.set_frame_rate(4)
  tab.run_random_steps(200)
}

test "a dossier of 84 clips is dated, explained, drafted and disputed" {
  set_time_limit(120s)
  tab = open_tab("/")
  open_dossier(tab, large.well_travelled())
  expect edges(tab, "Owner 5").starts_with("Began between July 1786 and May 1800.")
  go_to(tab, "1790")
  expect held(tab, :ownership) == "Possible / Owner 4 or Owner 5 / or one that isn't recorded"
  tab.click("Ownership by Owner 0")

  // The last limit needs two sources, one of which shows that Owner 1 came later.
  expect tab.texts(css(".limit cite"))
    == ["Catalogue 1650", "Catalogue 1666", "Catalogue 1666", "Catalogue 1680"]
  tab.click(role(:tab, "Provenance"))
  expect tab.texts(css(".draft p")).has(
    "Owner 5, purchased between July 1786 and May 1800; until sometime between July 1816 and May 1830. [15, 16, 17, 18, 19]"
  )
  tab.click(role(:tab, "Evidence"))
  tab.click("Use Rumor")
  expect tab.texts(css(".contradiction cite")).last() == "Rumor"
}

test "a dossier of 40 clips, half of them temporary, is dated and drafted" {
  set_time_limit(120s)
  tab = open_tab("/")
  open_dossier(tab, large.often_away())
  go_to(tab, "1898")
  expect held(tab, :custody) == "Certain / House 2"
  go_to(tab, "1894")
  expect held(tab, :place) == "Possible / Town 2 or City 1892"
  tab.click(role(:tab, "Provenance"))
  expect tab.texts(css(".draft p")).has(
    "Museum 1892, City 1892, borrowed between 1890 and May 1892; until sometime between May 1892 and 1895; lent by Owner 2. [21, 23, 24, 25, 29]"
  )
}
