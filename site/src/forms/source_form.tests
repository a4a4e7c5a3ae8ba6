import json
import test_tabs { BrowserTab, css, open_tab }
import ../rules/dossier { Dossier }
import ../rules/helpers { dated, dates, dossier_of }
import ../views/browsing { edges, open_dossier }

with test_tabs

fn begin(subject: Str, verb: Str) -> BrowserTab {
  tab = open_tab("/")
  tab.click("Add evidence")
  tab.type("Source", "Photograph")
  tab.type("Subject of fact 1", subject)
  tab.type("Verb of fact 1", verb)
  tab
}

test "new evidence about a place tightens an owner's edge" {
  tab = begin("The stay in Vienna", "is recorded")
  tab.type("Date of fact 1", "c. 1905")
  expect tab.is_visible("1 January 1900 to 31 December 1910")
  tab.click("Add a fact")
  tab.click("Save")
  expect tab.texts(css(".source:first-child .facts li"))
    == ["The stay in Vienna is recorded between 1900 and 1910."]
  expect edges(tab, "Clara Lindauer").starts_with("Began between 27 July 1895 and 1910.")
  tab.click("Delete Photograph")
  expect edges(tab, "Clara Lindauer").starts_with("Began between 27 July 1895 and 9 June 1921.")
}

test "an owner can't be followed by a borrower" {
  tab = begin("Ownership by Walter Amsler", "was directly followed by")
  tab.click("Save")
  expect tab.texts(css(".mistake")) == ["Choose the other clip."]
  tab.type("Other clip of fact 1", "The loan to Kunsthalle Seefeld")
  tab.click("Save")
  expect tab.has_text(css(".mistake"), "a loan never changes the owner")
  tab.click("Cancel")
  expect tab.count(css(".source")) == 12
}

test "a half filled form says what's missing, and Escape asks before discarding it" {
  tab = begin("The stay in Vienna", "began")
  tab.type("Source", " ")
  tab.type("Date of fact 1", "3/4/1912")
  tab.click("Save")
  expect tab.texts(css(".mistake")).map(text => "{text.first_bytes(12)}")
    == ["Write a date", "Give the sou"]
  tab.press("escape")
  tab.click("Keep editing")
  expect tab.value("Date of fact 1") == "3/4/1912"
  tab.press("escape")
  tab.click("Discard")
  expect tab.count(css("dialog")) == 0 and tab.is_disabled("Undo")
}

test "removing a fact leaves the next one as it was" {
  tab = open_tab("/")
  tab.click("Edit Probate file, Vienna, 1926")
  tab.click("Remove fact 1")
  tab.click("Save")
  expect edges(tab, "Ernst Lindauer").starts_with("Began between 9 June 1921 and 2 October 1936.")
  expect tab.is_visible(
    "Ownership by Clara Lindauer was directly followed by ownership by Ernst Lindauer."
  )
}

test "a source that another tab has deleted can't be saved" {
  (tab, other) = (open_tab("/"), open_tab("/"))
  tab.click("Edit Probate file, Vienna, 1926")
  other.click("Delete Probate file, Vienna, 1926")
  tab.click("Save")
  expect tab.texts(css(".mistake")) == ["That source is no longer on file."]
}

test "a source that's set aside stays so when it's edited" {
  tab = open_tab("/")
  tab.click("Edit A dealer's memoir, 1957")
  tab.type("Source", "Gossip")
  tab.click("Save")
  expect not tab.is_checked("Use Gossip")
}

test "removing a fact doesn't switch on a source that another tab has set aside" {
  (tab, other) = (open_tab("/"), open_tab("/"))
  tab.click("Edit Probate file, Vienna, 1926")
  other.click("Use Probate file, Vienna, 1926")
  before = edges(other, "Clara Lindauer")
  tab.click("Remove fact 2")
  tab.click("Save")
  expect tab.count(css("dialog")) == 0
  expect edges(tab, "Clara Lindauer") == before
  expect not tab.is_checked("Use Probate file, Vienna, 1926")
}

test "removing a fact doesn't bring back one that another tab has removed" {
  (tab, other) = (open_tab("/"), open_tab("/"))
  tab.click("Edit Probate file, Vienna, 1926")
  other.click("Edit Probate file, Vienna, 1926")
  other.click("Remove fact 1")
  other.click("Save")
  before = edges(other, "Clara Lindauer")
  tab.click("Remove fact 2")
  tab.click("Save")
  expect edges(other, "Clara Lindauer") == before
  expect tab.has_text(css(".mistake"), "has been changed in another tab")
}

test "removing a fact doesn't erase a note that another tab has written" {
  (tab, other) = (open_tab("/"), open_tab("/"))
  tab.click("Edit Probate file, Vienna, 1926")
  other.click("Edit Probate file, Vienna, 1926")
  other.type("Quotation or note", "A long transcription")
  other.click("Save")
  tab.click("Remove fact 2")
  tab.click("Save")
  expect other.is_visible("A long transcription") and tab.count(css("dialog")) == 0
}

test "correcting a date about a file's clip 0 doesn't make it the date of making" {
  tab = open_tab("/")
  file = json.encode(dossier_of([("Ann", :gift)])).replace(`"id":1`, `"id":0`)
  var dossier = json.decode<Dossier>(file)
  _ = dossier.add_source("S1", "", [dated(0, :seen, "1900")])
  open_dossier(tab, dossier)
  tab.click("Edit S1")
  tab.type("Date of fact 1", "1910")
  tab.click("Save")
  expect tab.texts(css(".facts li")) == ["Ownership by Ann is recorded in 1910."]
}

test "the date of making can be entered, and reads back in the form" {
  tab = begin("The stay in Vienna", "came before")
  tab.type("Subject of fact 1", "The painting")
  tab.type("Date of fact 1", "1874")
  tab.click("Save")
  expect tab.texts(css(".source:first-child .facts li")) == ["The painting was made in 1874."]
  tab.click("Edit Photograph")
  expect tab.value("Subject of fact 1") == "painting" and tab.is_visible("was made")
}

test "a source can say that a clip began with the making, and that's kept like any other fact" {
  tab = open_tab("/")
  open_dossier(tab, dossier_of([("Paris", :location)], [:made(dates("1902"))]))
  tab.click("Add evidence")
  tab.type("Source", "Diary")
  tab.type("Subject of fact 1", "The stay in Paris")
  tab.type("Verb of fact 1", "began with the making")
  expect tab.count(css(".fact-row :is(input, select)")) == 2
  tab.click("Save")
  tab.reload()
  expect tab.texts(css(".source:first-child .facts li"))
    == ["The stay in Paris began with the making of the painting."]
  expect edges(tab, "Paris").starts_with("Began in 1902.")
  tab.click("Edit Diary")
  expect tab.value("Verb of fact 1") == "began_with_making"
  tab.click("Cancel")

  for removal in ["Use Diary", "Delete Diary"] {
    tab.click(removal)
    expect edges(tab, "Paris").starts_with("Began no earlier than 1902.")
    tab.click("Undo")
  }

  tab.click("The stay in Paris")
  expect tab.texts(css(".limit cite"))[..3] == ["S1", "S1", "Diary"]
  tab.click("Delete this clip")
  expect tab.texts(css(".source:first-child .facts li")) == ["No facts have been taken from it."]
}

test "a row that's turned from a clip's beginning to the painting asks for a date" {
  tab = begin("The stay in Paris", "began with the making")
  tab.type("Subject of fact 1", "The painting")
  tab.type("Date of fact 1", "1874")
  tab.click("Save")
  expect tab.texts(css(".source:first-child .facts li")) == ["The painting was made in 1874."]
}
