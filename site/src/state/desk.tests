import json
import test_tabs { BrowserTab, css, open_blank_tab, open_tab }
import ../rules/clip { Name }
import ../rules/helpers { dated, dossier_of }

with test_tabs

const inventory = "Use Harcourt House inventory, 1908"
const will = "Use Will of Clara Lindauer, 1921"

test "a change can be undone and redone, and outlasts a reload" {
  tab = open_tab("/")
  expect tab.is_disabled("Undo")
  tab.click(inventory)
  tab.click("Undo")
  expect not tab.is_checked(inventory)
  tab.click("Redo")
  tab.reload()
  expect tab.is_checked(inventory)
}

test "two tabs keep each other's changes, and neither can undo past the other" {
  (one, other) = (open_tab("/"), open_tab("/"))
  one.click(inventory)
  other.click(will)
  expect one.is_checked(inventory) and not one.is_checked(will) and one.is_disabled("Undo")
  other.click("Undo")
  expect one.is_checked(inventory) and one.is_checked(will)
}

test "a change that this tab hasn't heard of yet isn't overwritten" {
  (tab, elsewhere) = (open_tab("/"), open_tab("/", browser: "other"))
  elsewhere.click(inventory)
  tab.store(:local, "paintings", elsewhere.stored(:local, "paintings"), is_heard: false)
  tab.click(will)
  expect tab.is_checked(inventory) and not tab.is_checked(will)
}

test "Undo doesn't overwrite such a change either" {
  (tab, elsewhere) = (open_tab("/"), open_tab("/", browser: "other"))
  tab.click(will)
  elsewhere.click(inventory)
  tab.store(:local, "paintings", elsewhere.stored(:local, "paintings"), is_heard: false)
  tab.click("Undo")
  expect tab.is_checked(inventory)
}

test "damaged storage is reported" {
  tab = open_tab("/")
  tab.store(:local, "paintings", "[")
  expect tab.has_text(css(".masthead .alert"), "couldn't be read")
}

fn start_painting(tab: BrowserTab) {
  tab.click("Paintings")
  tab.click("New painting…")
  tab.type("Title", "Pears")
  tab.click("Save")
}

test "Undo brings back a deleted source, though another tab has started a painting since" {
  (tab, other) = (open_tab("/"), open_tab("/"))
  tab.click("Delete Will of Clara Lindauer, 1921")
  start_painting(other)
  expect not tab.is_disabled("Undo")
  tab.click("Undo")
  expect tab.is_checked(will) and other.texts(css("h1")) == ["Pears"]
}

type Deed = switch_painting | switch_source | undo | delete_painting

fn carry_out(tab: BrowserTab, deed: Deed) {
  match deed {
    :switch_painting => {
      tab.click("Paintings")
      tab.click(css("[role=menuitemradio][aria-checked=false]"))
    }
    :switch_source => tab.click(css(".source:last-child input"))
    :undo => if not tab.is_disabled("Undo") { tab.click("Undo") }
    :delete_painting => {
      tab.click("Paintings")
      tab.click("Delete this painting…")
      tab.click("Delete")
    }
  }
}

fn study(title: Name) -> Dossier {
  var file = dossier_of([("Ann", :gift)], [dated(1, :seen, "1900"), dated(1, :seen, "1910")])
  file.painting.title = title
  file
}

fn sources_in_use(tab: BrowserTab) -> List<Text> {
  tab.texts(css("h1, .source:not(.set-aside) cite"))
}

test "a tab keeps its Undo just as long as no other tab changes its painting" {
  set_time_limit(120s)
  var shelf = Shelf(study("Apples"))
  _ = shelf.add(study("Pears"))
  tab = open_blank_tab()
  tab.store(:local, "paintings", json.encode(shelf))
  tab.visit("/")
  other = open_tab("/")
  tab.click("Delete S2")

  var is_untouched = true
  for deed in [each(Deed.switch_painting, Deed.switch_source), each(Deed.all)] {
    carry_out(other, deed)
    if sources_in_use(tab) != ["Apples", "S1"] { is_untouched = false }
  }

  expect tab.is_disabled("Undo") != is_untouched
  if is_untouched {
    tab.click("Undo")
    expect sources_in_use(tab) == ["Apples", "S2", "S1"]
  }
}
