import test_tabs { BrowserTab, css, open_tab, role }
import ../rules/clip { Kind }
import ../rules/helpers { dated, dates, dossier_of }
import ./browsing { go_to, held, open_dossier }

with test_tabs

test "the draft follows the evidence, and is copied with its sources" {
  tab = open_tab("/")
  tab.click("Use Harcourt House inventory, 1908")
  tab.click(role(:tab, "Provenance"))
  sale = "Clara Lindauer, purchased from the above between 1908 and 9 June 1921. [3, 4, 5, 11]"
  expect tab.texts(css(".draft p"))[2] == sale
  expect tab.count(css("[data-tone=nazi_era_gap]")) == 1
  tab.click("Copy as text")
  copied = tab.copied() else panic("nothing was copied")
  expect tab.texts(css(".draft p")).all(line => copied.contains("\n{line}\n"))
  expect copied.contains("\n{sale}\n") and copied.ends_with("[11] Harcourt House inventory, 1908\n")
}

test "without the letter, the sale becomes a gap" {
  tab = open_tab("/")
  tab.click("Use Undated letter from Clara Lindauer")
  tab.click(role(:tab, "Provenance"))
  expect tab.texts(css(".draft p"))[2..4] == [
    "[Gap: no direct transfer from Sir Edmund Harcourt to Clara Lindauer is documented. Others may have owned it between 27 July 1895 and 9 June 1921.] [2, 4]",
    "Clara Lindauer, purchased between 27 July 1895 and 9 June 1921. [2, 4, 5]",
  ]
}

test "nothing is drafted from evidence that contradicts itself" {
  tab = open_tab("/")
  tab.click("Use A dealer's memoir, 1957")
  tab.click(role(:tab, "Provenance"))
  expect tab.count(css(".draft")) == 0
  tab.click("Set aside A dealer's memoir, 1957")
  expect tab.count(css(".draft")) == 1
}

test "the page draws every line under its heading, with a gap where the playhead has no owner" {
  tab = open_tab("/")
  open_dossier(
    tab,
    dossier_of(
      [("Museum", :loan), ("Ann", :artist), ("Dealer", :purchase)],
      [
        :made(dates("1925")), dated(2, :began, "1948"), :linked(2, :passed_to, 3),
        dated(3, :began, "1950"), dated(1, :throughout, "1930 to 1947"),
      ],
    ),
  )
  go_to(tab, "1938")
  expect held(tab, :ownership) == "None recorded"
  tab.click(role(:tab, "Provenance"))
  expect tab.texts(css(".draft h2, .draft p"))[..8] == [
    "Provenance",
    "[Gap: no earlier owner is established. Others may have owned it between 1925 and 1948. This overlaps 1933–1945.] [1, 2]",
    "Ann, the artist, first owned in 1948. [2, 3]",
    "Dealer, purchased from the above in 1950. [3, 4]",
    "[No later owner is established. Others may have owned it from 1950 on.] [4]",
    "Loans and other custody",
    "Museum, borrowed between 1925 and 1 January 1930; until at least 31 December 1947. [1, 5]",
    "Sources",
  ]
}

test "an artist who began with the making has no gap before him, until that source is switched off" {
  var dossier = dossier_of(
    [("Painter", :artist), ("Dealer", :purchase)],
    [:made(dates("1937")), :began_with_making(1)],
  )
  _ = dossier.add_source("S3", "", [:linked(1, :passed_to, 2), dated(2, :began, "1950")])
  tab = open_tab("/")
  open_dossier(tab, dossier)
  go_to(tab, "1 January 1940")
  expect held(tab, :ownership) == "Certain / Painter"
  go_to(tab, "1 June 1937")
  expect held(tab, :ownership) == "Possible / Painter"
  go_to(tab, "1936")
  expect held(tab, :ownership) == "Not yet painted"
  tab.click(role(:tab, "Provenance"))
  expect tab.texts(css(".draft p"))[0] == "Painter, the artist, first owned in 1937. [1, 2, 3]"
  expect tab.count(css("[data-tone=nazi_era_gap]")) == 0

  tab.click(role(:tab, "Evidence"))
  tab.click("Use S2")
  go_to(tab, "1 January 1940")
  expect held(tab, :ownership) == "Possible / Painter / or one that isn't recorded"
  tab.click(role(:tab, "Provenance"))
  expect tab.texts(css(".draft p"))[0]
    == "[Gap: no earlier owner is established. Others may have owned it between 1937 and 1950. This overlaps 1933–1945.] [1, 3]"
}

test "the notes follow an Undo, and a change of painting, while the draft is open" {
  tab = open_tab("/")
  tab.click("Delete The artist's account book")
  tab.click(role(:tab, "Provenance"))
  expect tab.texts(css(".draft p")).any(line => line.ends_with("9 June 1921. [1, 2, 3, 4]"))
  tab.click("Undo")
  expect tab.texts(css(".draft p"))[2].ends_with("9 June 1921. [2, 3, 4, 5]")
  open_dossier(tab, dossier_of([("Ann", :gift)], [dated(1, :began, "1900")]))
  tab.click(role(:tab, "Provenance"))
  expect tab.texts(css(".draft p"))[1] == "Ann, received as a gift in 1900. [1]"
}

test "a redraft that meets a contradiction gives way to it" {
  (tab, other) = (open_tab("/"), open_tab("/"))
  tab.click(role(:tab, "Provenance"))
  other.click("Use A dealer's memoir, 1957")
  expect tab.count(css(".draft")) == 0 and tab.count(css(".contradiction")) > 0
  other.click("Undo")
  expect tab.texts(css(".draft p"))[2].ends_with("[2, 3, 4, 5]")
}

fn loan_lines(tab: BrowserTab) -> List<Text> {
  tab.click(role(:tab, "Provenance"))
  tab.texts(css(".draft p")).filter(line => line.contains(", borrowed "))
}

test "the example's loans are shown and copied with their towns and lenders" {
  tab = open_tab("/")
  lines = loan_lines(tab)
  expect lines == [
    "Northgate Gallery, London, borrowed on 4 May 1895; until 27 July 1895; lent by Sir Edmund Harcourt. [2]",
    "Kunsthalle Seefeld, Zürich, borrowed in April 1951; until 1962; lent by Walter Amsler. [7]",
    "Lake Museum, Chicago, borrowed on 17 September 1994; until 23 April 1995; lent by Whitlock family. [8, 9, 10]",
  ]
  tab.click("Copy as text")
  copied = tab.copied() else panic("nothing was copied")
  expect lines.all(line => copied.contains("\n{line}\n"))
}

test "a loan that's laid with only its dates gets a town and a lender, whose name it follows" {
  (venue, town) = each(("", "Kent"), ("London", "London"))
  records = ["1900", "1930"].map(year => [dated(1, :seen, year), dated(2, :seen, year)].list())
  tab = open_tab("/")
  open_dossier(tab, dossier_of([("Lord Ashe", :purchase), ("Kent", :location)], sources: records))
  tab.click("Add keeper")
  tab.type("Name", "Academy")
  tab.type("How they came to have it", "Loan")
  tab.click("Temporary, such as an exhibition")
  tab.type("Where it was", venue)
  tab.type("Began", "4 May 1912")
  tab.type("Ended", "27 July 1912")
  tab.type("According to", "Catalogue")
  tab.press_in("Name", "enter")
  loan = "Academy, {town}, borrowed on 4 May 1912; until 27 July 1912"
  expect loan_lines(tab) == ["{loan}; lent by Lord Ashe. [1, 2, 3]"]

  tab.click("Ownership by Lord Ashe")
  tab.click("Edit this clip")
  tab.type("Name", "the 3rd Lord Ashe")
  tab.click("Save")
  expect loan_lines(tab) == ["{loan}; lent by the 3rd Lord Ashe. [1, 2, 3]"]
}

test "a sale between owners who are listed apart is shown and copied" {
  tab = open_tab("/")
  open_dossier(
    tab,
    dossier_of(["Ben", "Ann", "Cy", "Di", "Ed"].map(name => (name[..], Kind.purchase)), sources: [
      [:linked(2, :passed_to, 1), dated(1, :began, "1938")],
      [:linked(3, :before, 4), :linked(4, :before, 5)],
    ]),
  )
  tab.click(role(:tab, "Provenance"))
  apart = """
    Other owners, whose place in the order isn't known
    Ann, purchased by 1938. [1]
    Ben, purchased from the above in 1938. [1]
    """
  expect tab.texts(css(".draft h2, .draft p")).join("\n").contains("\n{apart}\nSources\n")
  tab.click("Copy as text")
  expect tab.copied()?.contains("\n{apart}\n\nSources\n") == true
}
