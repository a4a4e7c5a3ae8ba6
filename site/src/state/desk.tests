import json
import test_tabs { BrowserTab, css, open_blank_tab, open_tab }
import ../rules/shelf { Shelf }
import ../views/browsing {
  choose_from_menu, delete_painting, inventory, open_painting, open_with_shelf, painting_titles,
  start_painting, study, will,
}

with test_tabs

test "a change can be undone and redone, and outlasts a reload" {
  tab = open_tab("/")
  expect tab.is_disabled("Undo")
  tab.click(inventory)
  tab.click("Undo")
  expect not tab.is_checked(inventory)
  tab.click("Redo")
  tab.reload()
  expect tab.is_checked(inventory)
}

test "Undo goes back 1,000 steps, and no further" {
  set_time_limit(120s)
  tab = open_with_shelf(json.encode(Shelf([study("Pears")])))
  for _ in 0..1001 { tab.click("Use S1") }
  for _ in 0..1000 { tab.click("Undo") }
  expect tab.is_disabled("Undo") and not tab.is_checked("Use S1")
}

test "two tabs keep each other's changes, and neither can undo past the other" {
  (one, other) = (open_tab("/"), open_tab("/"))
  one.click(inventory)
  other.click(will)
  expect one.is_checked(inventory) and not one.is_checked(will) and one.is_disabled("Undo")
  other.click("Undo")
  expect one.is_checked(inventory) and one.is_checked(will)
}

fn copy_unheard(from: BrowserTab, to: BrowserTab) {
  for key in from.stored_keys(:local) {
    to.store(:local, key, from.stored(:local, key), is_heard: false)
  }
}

test "a change that this tab hasn't heard of yet isn't overwritten" {
  (tab, elsewhere) = (open_tab("/"), open_tab("/", browser: "other"))
  elsewhere.click(inventory)
  copy_unheard(elsewhere, tab)
  tab.click(will)
  expect tab.is_checked(inventory) and not tab.is_checked(will)
}

test "Undo doesn't overwrite such a change either" {
  (tab, elsewhere) = (open_tab("/"), open_tab("/", browser: "other"))
  tab.click(will)
  copy_unheard(tab, elsewhere)
  elsewhere.click(inventory)
  copy_unheard(elsewhere, tab)
  tab.click("Undo")
  expect tab.is_checked(inventory)
}

test "damaged storage is reported" {
  tab = open_tab("/")
  tab.store(:local, "paintings", "[")
  expect tab.has_text(css(".masthead .alert"), "couldn't be read")
}

test "Undo brings back a deleted source, though another tab has started a painting since" {
  (tab, other) = (open_tab("/"), open_tab("/"))
  tab.click("Delete Will of Clara Lindauer, 1921")
  start_painting(other, "Pears")
  expect not tab.is_disabled("Undo")
  tab.click("Undo")
  expect tab.is_checked(will) and other.texts(css("h1")) == ["Pears"]
}

type Deed = switch_painting | switch_source | undo | delete_painting

fn carry_out(tab: BrowserTab, deed: Deed) {
  match deed {
    :switch_painting => choose_from_menu(tab, css("[role=menuitemradio][aria-checked=false]"))
    :switch_source => tab.click(css(".source:last-child input"))
    :undo => if not tab.is_disabled("Undo") { tab.click("Undo") }
    :delete_painting => delete_painting(tab)
  }
}

fn sources_in_use(tab: BrowserTab) -> List<Text> {
  tab.texts(css("h1, .source:not(.set-aside) cite"))
}

test "a tab keeps its Undo just as long as no other tab changes its painting" {
  set_time_limit(120s)
  tab = open_with_shelf(json.encode(Shelf([study("Apples"), study("Pears")])))
  other = open_tab("/")
  tab.click("Delete S2")

  var is_untouched = true
  for deed in [each(Deed.switch_painting, Deed.switch_source), each(Deed.all)] {
    carry_out(other, deed)
    if sources_in_use(tab) != ["Apples", "S1"] { is_untouched = false }
  }

  expect tab.is_disabled("Undo") != is_untouched
  if is_untouched {
    tab.click("Undo")
    expect sources_in_use(tab) == ["Apples", "S2", "S1"]
  }
}

const is_refused = "A change to “The Ferry at Dusk” was refused"

test "a deletion doesn't take with it a change that this tab hasn't heard of, and says so" {
  (tab, elsewhere) = (open_tab("/"), open_tab("/", browser: "other"))
  elsewhere.click(will)
  copy_unheard(elsewhere, tab)
  tab.click("Delete Will of Clara Lindauer, 1921")
  expect not tab.is_checked(will) and tab.is_disabled("Undo")
  expect tab.has_text(css(".masthead .alert"), is_refused)
  tab.click(css(".masthead .alert button"))
  tab.reload()
  expect tab.count(css(".masthead .alert")) == 0 and not tab.is_checked(will)
}

test "a painting isn't deleted if another tab has changed it since the page asked" {
  (tab, other) = (open_tab("/"), open_tab("/"))
  choose_from_menu(tab, "Delete this painting…")
  other.click(will)
  tab.click("Delete")
  expect not tab.is_checked(will) and tab.has_text(css(".masthead .alert"), is_refused)
  expect painting_titles(tab) == ["The Ferry at Dusk"]
}

// This is just as the page wrote it while it kept every painting under one key.
const old_shelf = `{"folders":[{"id":2,"dossier":{"painting":{"title":"Apples","artist":"","details":""},"clips":[],"sources":[],"next_id":1}},{"id":5,"dossier":{"painting":{"title":"Plums","artist":"","details":""},"clips":[{"id":1,"name":"Ann","kind":"gift","is_temporary":false}],"sources":[{"id":2,"title":"Deed","note":"","facts":[{"dated":[1,"began","1900"]}],"is_set_aside":false}],"next_id":3}}],"last_opened":5,"next_id":6}`

fn times_stored(tab: BrowserTab, words: Str) -> Int {
  tab.stored_keys(:local).count(key => tab.stored(:local, key)?.contains(words) == true)
}

test "work that an earlier page saved opens, is kept only once, and goes when it's deleted" {
  tab = open_with_shelf(old_shelf)
  expect sources_in_use(tab) == ["Plums", "Deed"]
  for _ in 0..3 { tab.click("Use Deed") }
  tab.reload()
  expect sources_in_use(tab) == ["Plums"] and times_stored(tab, "Plums") == 1
  start_painting(tab, "Pears")
  expect painting_titles(tab) == ["Apples", "Plums", "Pears"]
  open_painting(tab, each("Apples", "Plums"))
  title = tab.texts(css("h1"))[0]
  delete_painting(tab)
  tab.reload()
  expect tab.texts(css("h1")) != [title] and times_stored(tab, title) == 0
}

// Each line has a key and its text, just as an earlier page left them. The will was switched off,
// Apples and Pears were started, Apples was deleted, and a deletion of Pears was refused.
const earlier_storage: [u8] = embed "earlier_storage.txt"

test "versions that an earlier page saved open as they did, and are written in the same form" {
  tab = open_blank_tab()
  for line in earlier_storage.utf8_lossy().trim().lines() {
    (key, some(text)) = line.cut(' ') else panic("each line has both")
    tab.store(:local, key, text)
    if key == "paintings" { expect json.encode(json.decode<Shelf>(text)) == text }
    if key.starts_with("paintings/") { expect json.encode(json.decode<Version>(text)) == text }
  }

  tab.visit("/")
  expect tab.texts(css("h1")) == ["Pears"]
  expect painting_titles(tab) == ["The Ferry at Dusk", "Pears"]
  expect tab.count(css(".masthead .alert")) == 1
  expect tab.has_text(css(".masthead .alert"), "A change to “Pears” was refused")
  open_painting(tab, "The Ferry at Dusk")
  expect not tab.is_checked(will)
}

test "a change that there's no room for stays on the screen, and is saved with the next" {
  tab = open_tab("/")
  tab.set_storage_full(true)
  tab.click(will)
  expect not tab.is_checked(will)
  expect tab.has_text(css(".toast"), "Your changes couldn't be saved on this device.")
  tab.set_storage_full(false)
  start_painting(tab, "Pears")
  expect tab.count(css(".toast")) == 0
  tab.reload()
  carry_out(tab, :switch_painting)
  expect not tab.is_checked(will)
}

test "such a change doesn't replace what another tab has saved since" {
  (tab, other) = (open_tab("/"), open_tab("/"))
  tab.set_storage_full(true)
  tab.click(will)
  tab.set_storage_full(false)
  other.click(inventory)
  start_painting(tab, "Pears")
  expect other.is_checked(inventory) and other.is_checked(will)
  expect tab.has_text(css(".masthead .alert"), is_refused)
}
