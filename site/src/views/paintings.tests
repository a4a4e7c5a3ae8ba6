import test_tabs { css, open_tab }
import ../rules/exhibitions { lent_on }
import ./browsing {
  choose_from_menu, delete_painting, edges, held, inventory, open_dossier, open_file, open_painting,
  painting_titles, start_painting,
}

with test_tabs

test "a new painting starts empty, with nothing of the last one to undo" {
  tab = open_tab("/")
  tab.click(inventory)
  start_painting(tab, "Pears")
  expect tab.is_disabled("Undo") and tab.count(css(".clip, .source")) == 0
  expect held(tab, :ownership) == "None recorded"
  tab.reload()
  expect tab.texts(css("h1")) == ["Pears"]
  open_painting(tab, "The Ferry at Dusk")
  expect tab.is_checked(inventory)
}

test "a painting's description can be edited" {
  tab = open_tab("/")
  choose_from_menu(tab, "Edit this painting…")
  tab.type("Medium and size", "Oil on panel")
  tab.click("Save")
  expect tab.is_visible("Hélène Marchais · Oil on panel") and tab.count(css(".clip")) == 19
}

test "a downloaded dossier opens in another browser, and any other file is refused" {
  tab = open_tab("/")
  tab.click(inventory)
  tab.click("Download this dossier")
  other = open_tab("/", browser: "colleague")
  open_file(other, `{"clips": 3}`)
  expect other.has_text(css(".toast"), "isn't a dossier")
  other.click("The stay in Paris")
  open_file(other, tab.downloads()[0].body)
  expect other.count(css(".source")) == 12
  expect edges(other, "Clara Lindauer").starts_with("Began between 1908 and")
}

test "deleting the only painting leaves a blank one" {
  tab = open_tab("/")
  delete_painting(tab)
  expect tab.texts(css("h1")) == ["Untitled painting"]
}

test "the example doesn't come back once it's deleted" {
  tab = open_tab("/")
  delete_painting(tab)
  start_painting(tab, "Pears")
  tab.reload()
  expect tab.texts(css("h1")) == ["Pears"]
  expect painting_titles(tab) == ["Untitled painting", "Pears"]
}

test "a form doesn't outlive a painting that another tab deletes" {
  tab = open_tab("/")
  start_painting(tab, "Pears")
  tab.click("Add owner")
  delete_painting(open_tab("/"))
  expect tab.texts(css("h1")) == ["The Ferry at Dusk"] and tab.count(css("dialog")) == 0
}

test "a temporary clip is still temporary in another browser, and a temporary owner is refused" {
  tab = open_tab("/")
  open_dossier(tab, lent_on())
  tab.click("Download this dossier")
  file = tab.downloads()[0].body
  other = open_tab("/", browser: "colleague")
  open_file(other, file.replace(`"loan"`, `"purchase"`))
  expect other.has_text(css(".toast"), "isn't a dossier")
  open_file(other, file)
  expect other.texts(css(".clip .name > *")) == ["Museum", "Loan", "Tate", "Loan", "Temporary"]
}
