import test_tabs { BrowserTab, css, open_tab, role }
import ../rules/exhibitions { lent_on }
import ./browsing { edges, held, open_dossier }

with test_tabs

fn start_painting(tab: BrowserTab, title: Str) {
  tab.click("Paintings")
  tab.click("New painting…")
  tab.type("Title", title)
  tab.click("Save")
}

fn delete_open_painting(tab: BrowserTab) {
  tab.click("Paintings")
  tab.click("Delete this painting…")
  tab.click("Delete")
}

fn choose_file(tab: BrowserTab, contents: [u8]) {
  tab.add_file("chosen.json", "application/json", contents)
  tab.type("Open a dossier", "chosen.json")
}

test "a new painting starts empty, with nothing of the last one to undo" {
  tab = open_tab("/")
  tab.click("Use Harcourt House inventory, 1908")
  start_painting(tab, "Pears")
  expect tab.is_disabled("Undo") and tab.count(css(".clip, .source")) == 0
  expect held(tab, :ownership) == "None recorded"
  tab.reload()
  expect tab.texts(css("h1")) == ["Pears"]
  tab.click("Paintings")
  tab.click(role(:menuitemradio, "The Ferry at Dusk"))
  expect tab.is_checked("Use Harcourt House inventory, 1908")
}

test "a painting's description can be edited" {
  tab = open_tab("/")
  tab.click("Paintings")
  tab.click("Edit this painting…")
  tab.type("Medium and size", "Oil on panel")
  tab.click("Save")
  expect tab.is_visible("Hélène Marchais · Oil on panel") and tab.count(css(".clip")) == 19
}

test "a downloaded dossier opens in another browser, and any other file is refused" {
  tab = open_tab("/")
  tab.click("Use Harcourt House inventory, 1908")
  tab.click("Download this dossier")
  other = open_tab("/", browser: "colleague")
  choose_file(other, `{"clips": 3}`)
  expect other.has_text(css(".toast"), "isn't a dossier")
  other.click("The stay in Paris")
  choose_file(other, tab.downloads()[0].body)
  expect other.count(css(".source")) == 12
  expect edges(other, "Clara Lindauer").starts_with("Began between 1908 and")
}

test "deleting the only painting leaves a blank one" {
  tab = open_tab("/")
  delete_open_painting(tab)
  expect tab.texts(css("h1")) == ["Untitled painting"]
}

test "a form doesn't outlive a painting that another tab deletes" {
  tab = open_tab("/")
  start_painting(tab, "Pears")
  tab.click("Add owner")
  delete_open_painting(open_tab("/"))
  expect tab.texts(css("h1")) == ["The Ferry at Dusk"] and tab.count(css("dialog")) == 0
}

test "a temporary clip is still temporary in another browser, and a temporary owner is refused" {
  tab = open_tab("/")
  open_dossier(tab, lent_on())
  tab.click("Download this dossier")
  file = tab.downloads()[0].body
  other = open_tab("/", browser: "colleague")
  choose_file(other, file.replace(`"loan"`, `"purchase"`))
  expect other.has_text(css(".toast"), "isn't a dossier")
  choose_file(other, file)
  expect other.texts(css(".clip .name > *")) == ["Museum", "Loan", "Tate", "Loan", "Temporary"]
}
