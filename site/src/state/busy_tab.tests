// A busy tab takes its clicks before it hears what other tabs have saved, and until then it reads
// the storage as it was. So here it's in a browser of its own, and the two swap their writes later.
// slow/busy_tab.mjs does the same with a tab that's really busy.
import json
import test_tabs { BrowserTab, css, wait }
import ../rules/shelf { Shelf }
import ../views/browsing {
  choose_from_menu, delete_painting, open_dossier, open_painting, open_with_shelf, painting_titles,
  start_painting, study,
}

with test_tabs

// `shared` is what the storage held when both tabs last agreed.
type Tabs { busy: BrowserTab, other: BrowserTab, shared: Map<Text, Text> }

fn stored(tab: BrowserTab) -> Map<Text, Text> {
  Map.of(tab.stored_keys(:local), key => (key, tab.stored(:local, key) else panic("it's listed")))
}

// Both tabs have Slow open, and there's also Other.
fn Tabs.new() -> Tabs {
  shelf = json.encode(Shelf([study("Slow"), study("Other")]))
  (busy, other) = (open_with_shelf(shelf, browser: "busy"), open_with_shelf(shelf))
  Tabs { busy, other, shared: stored(busy) }
}

// The busy tab wrote last, so its writes replace the other's.
fn Tabs.catch_up(edit self) {
  (late, early) = (stored(@busy), stored(@other))
  keys = Set.of(late.keys() + early.keys() + @shared.keys()).keys()

  // What's new arrives before what it replaces is removed.
  for key in keys.sorted_by(key => @shared.has(key)) {
    if late.get(key) != @shared.get(key) {
      @other.store(:local, key, late.get(key))
    } else if early.get(key) != @shared.get(key) {
      @busy.store(:local, key, early.get(key))
    }
  }

  @shared = stored(@busy)
  wait(1s)
}

fn edit_artist(tab: BrowserTab, artist: Str) {
  choose_from_menu(tab, "Edit this painting…")
  tab.type("Artist", artist)
  tab.click("Save")
}

fn add_source(tab: BrowserTab, title: Str) {
  tab.click("Add evidence")
  tab.type("Source", title)
  tab.click("Remove fact 1")
  tab.click("Save")
}

// Gives each painting's title and artist, and its sources in use.
fn paintings(tab: BrowserTab) -> List<Text> {
  painting_titles(tab).map(title => {
    open_painting(tab, title)
    if tab.is_visible("Show all the evidence") { tab.click("Show all the evidence") }
    tab.texts(css("h1, h1 + p:not(:empty), .source:not(.set-aside) cite")).join(", ")
  })
}

fn refusals(tab: BrowserTab) -> List<Text> {
  tab.texts(css(".masthead .alert p")).map(warning => "{warning.cut(',').0}")
}

const slow_refused = "A change to “Slow” was refused"

fn Tabs.expect_to_show(self, expected: [Text], refused: [Text]) {
  for tab in [@busy, @other] {
    expect paintings(tab) == expected and refusals(tab) == refused
    tab.reload()
    expect paintings(tab) == expected and refusals(tab) == refused
  }
}

test "Undo in a busy tab keeps what another has saved meanwhile in other paintings" {
  var tabs = Tabs()
  edit_artist(tabs.busy, "Van Meegeren")
  tabs.catch_up()
  open_painting(tabs.other, "Other")
  add_source(tabs.other, "Bill of sale")
  start_painting(tabs.other, "Third")
  wait(30s)
  tabs.busy.click("Undo")
  tabs.catch_up()
  tabs.expect_to_show(
    ["Slow, Vermeer, S2, S1", "Other, Vermeer, Bill of sale, S2, S1", "Third"],
    [],
  )
}

test "Undo in a busy tab is refused if another has changed that painting meanwhile" {
  var tabs = Tabs()
  edit_artist(tabs.busy, "Van Meegeren")
  tabs.catch_up()
  add_source(tabs.other, "Bill of sale")
  wait(30s)
  tabs.busy.click("Undo")
  tabs.catch_up()
  tabs.expect_to_show(
    ["Slow, Van Meegeren, Bill of sale, S2, S1", "Other, Vermeer, S2, S1"],
    [slow_refused],
  )
}

// These are all the ways in which a tab can come to write. `slow` is how the deed leaves that
// painting, and `added` is any new one.
table Deed        | slow: Str                   | added: Str {
  undo            | "Slow, Vermeer, S2, S1"     | ""
  redo            | "Slow, Maes, S2, S1"        | ""
  switch_source   | "Slow, Hals, S2"            | ""
  delete_source   | "Slow, Hals, S1"            | ""
  delete_clip     | "Slow, Hals, S2, S1"        | ""
  add_source      | "Slow, Hals, Label, S2, S1" | ""
  edit_twice      | "Slow, Steen, S2, S1"       | ""
  delete_painting | ""                          | ""
  switch_painting | "Slow, Hals, S2, S1"        | ""
  start_painting  | "Slow, Hals, S2, S1"        | "Fourth"
  open_file       | "Slow, Hals, S2, S1"        | "Filed, Vermeer, S2, S1"
}

fn Deed.changes_slow(self) -> Bool { self is not :switch_painting | :start_painting | :open_file }

fn Deed.carry_out(self, tab: BrowserTab) {
  match self {
    :undo => tab.press("control+z")
    :redo => tab.click("Redo")
    :switch_source => tab.click("Use S1")
    :delete_source => tab.click("Delete S2")
    :delete_clip => {
      tab.click("Ownership by Ann")
      tab.click("Delete this clip")
    }
    :add_source => add_source(tab, "Label")
    :edit_twice => for artist in ["Dou", "Steen"] { edit_artist(tab, artist) }
    :delete_painting => delete_painting(tab)
    :switch_painting => open_painting(tab, "Other")
    :start_painting => start_painting(tab, "Fourth")
    :open_file => open_dossier(tab, study("Filed"))
  }
}

type Meanwhile = adds_to_slow | deletes_slow | adds_to_other | deletes_other | starts_third

test "whatever a busy tab does, another's work is kept, and so is its own unless it's refused" {
  set_time_limit(120s)
  (deed, meanwhile) = (each(Deed.all), each(Meanwhile.all))
  var tabs = Tabs()
  for artist in ["Hals", "Maes"] { edit_artist(tabs.busy, artist) }
  tabs.busy.click("Undo")
  tabs.catch_up()

  var expected: List<Text> = [deed.slow, "Other, Vermeer, S2, S1", "", deed.added]
  if meanwhile is :adds_to_other | :deletes_other { open_painting(tabs.other, "Other") }
  match meanwhile {
    :adds_to_slow | :adds_to_other => add_source(tabs.other, "Bill of sale")
    :deletes_slow | :deletes_other => delete_painting(tabs.other)
    :starts_third => start_painting(tabs.other, "Third")
  }

  match meanwhile {
    :adds_to_slow => expected[0] = "Slow, Hals, Bill of sale, S2, S1"
    :deletes_slow => expected[0] = ""
    :adds_to_other => expected[1] = "Other, Vermeer, Bill of sale, S2, S1"
    :deletes_other => expected[1] = ""
    :starts_third => expected[2] = "Third"
  }

  wait(30s)
  deed.carry_out(tabs.busy)
  tabs.catch_up()
  is_refused = deed.changes_slow()
    and (meanwhile == :adds_to_slow or (meanwhile == :deletes_slow and deed != :delete_painting))
  left = expected.filter(painting => not painting.is_empty())
  tabs.expect_to_show(
    if left.is_empty() { ["Untitled painting"] } else { left },
    if is_refused { [slow_refused] } else { [] },
  )
}
