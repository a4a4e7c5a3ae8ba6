import test_tabs { BrowserTab, css, open_tab, role }

with test_tabs

const inventory = "Use Harcourt House inventory, 1908"
const will = "Use Will of Clara Lindauer, 1921"

test "a change can be undone and redone, and outlasts a reload" {
  tab = open_tab("/")
  expect tab.is_disabled("Undo")
  tab.click(inventory)
  tab.click("Undo")
  expect not tab.is_checked(inventory)
  tab.click("Redo")
  tab.reload()
  expect tab.is_checked(inventory)
}

test "two tabs keep each other's changes, and neither can undo past the other" {
  (one, other) = (open_tab("/"), open_tab("/"))
  one.click(inventory)
  other.click(will)
  expect one.is_checked(inventory) and not one.is_checked(will) and one.is_disabled("Undo")
  other.click("Undo")
  expect one.is_checked(inventory) and one.is_checked(will)
}

test "a change that this tab hasn't heard of yet isn't overwritten" {
  (tab, elsewhere) = (open_tab("/"), open_tab("/", browser: "other"))
  elsewhere.click(inventory)
  tab.store(:local, "paintings", elsewhere.stored(:local, "paintings"), is_heard: false)
  tab.click(will)
  expect tab.is_checked(inventory) and not tab.is_checked(will)
}

test "damaged storage is reported" {
  tab = open_tab("/")
  tab.store(:local, "paintings", "[")
  expect tab.has_text(css(".masthead .alert"), "couldn't be read")
}

fn start_painting(tab: BrowserTab) {
  tab.click("Paintings")
  tab.click("New painting…")
  tab.type("Title", "Pears")
  tab.click("Save")
}

test "Undo brings back a deleted source, though another tab has started a painting since" {
  (tab, other) = (open_tab("/"), open_tab("/"))
  tab.click("Delete Will of Clara Lindauer, 1921")
  start_painting(other)
  expect not tab.is_disabled("Undo")
  tab.click("Undo")
  expect tab.is_checked(will) and other.texts(css("h1")) == ["Pears"]
}
