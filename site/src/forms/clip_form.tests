import test_tabs { BrowserTab, css, open_tab, role }
import ../rules/dossier { Dossier }
import ../rules/exhibitions { academy, exhibited, lent_on, summer_show }
import ../rules/helpers { dated, dates, dossier_of }
import ../views/browsing { edges, go_to, held, inventory, open_dossier }

with test_tabs

test "a new owner takes its place in the chain, and tightens its neighbors" {
  tab = open_tab("/")
  tab.click("Add owner")
  tab.type("Name", "Galerie Voss")
  tab.type("Recorded", "1942")
  tab.type("Directly follows", "Ernst Lindauer")
  tab.type("According to", "Stock book")
  tab.click("Save")
  expect tab.texts(css("[data-track=ownership] .clip .name span"))[3..6]
    == ["Ernst Lindauer", "Galerie Voss", "Walter Amsler"]
  expect edges(tab, "Ernst Lindauer").ends_with("Ended between 2 October 1936 and 1942.")
  expect tab.attribute(css("[data-track=ownership] .gap"), "data-tip")
    == "Gap between 1942 and April 1951"
}

test "a new loan changes the keeper and not the owner" {
  tab = open_tab("/")
  tab.click("Add keeper")
  tab.type("Name", "Harbor Museum")
  tab.type("How they came to have it", "Loan")
  tab.type("Began", "1980")
  tab.type("Ended", "1990")
  tab.type("Owned all the while by", "Whitlock family")
  tab.type("According to", "papers")
  tab.click(role(:option, "[9] Whitlock family papers"))
  tab.click("Save")

  // The household's one unbroken spell leaves no room, until its 2026 record is taken off it.
  expect tab.texts(css(".contradiction h2")) == ["This source contradicts itself"]
  tab.click("Correct Whitlock family papers")
  tab.click("Remove fact 5")
  tab.click("Save")
  go_to(tab, "1985")
  expect held(tab, :custody) == "Certain / Harbor Museum (on loan)"
  expect held(tab, :ownership) == "Certain / Whitlock family"
  expect tab.texts(css(".source .citation b")) == ["9"]
  expect tab.is_visible("The loan to Harbor Museum fell within ownership by Whitlock family.")
}

test "a clip that's refused leaves nothing behind" {
  tab = open_tab("/")
  tab.click("Add place")
  tab.click("Save")
  expect tab.texts(css(".mistake")) == ["Enter a name."]
  tab.type("Name", "Linz")
  tab.type("Began", "1940")
  tab.click("Save")
  expect tab.has_text(css(".mistake"), "Name the source")
  tab.type("Began", "")
  tab.click("Save")
  expect tab.texts(css("[data-clip=Linz] small")) == ["Order open"]
}

test "a clip can be renamed, deleted and brought back with its evidence" {
  tab = open_tab("/")
  tab.click("The loan to Northgate Gallery")
  tab.click("Edit this clip")
  expect tab.texts(css("dialog option"))
    == ["Possession", "Loan", "Consignment", "Storage", "Seizure"]
  tab.type("Name", "Guildhall")
  tab.click("Save")
  expect tab.is_visible("The loan to Guildhall began on 4 May 1895.")
  tab.click("Delete this clip")
  expect edges(tab, "Clara Lindauer").starts_with("Began between 12 March 1881 and")
  tab.click("Undo")
  expect edges(tab, "Clara Lindauer").starts_with("Began between 27 July 1895 and")
}

test "a clip's dates go to the source that was picked, though another has the same title" {
  tab = open_tab("/")
  var letters = dossier_of([])
  for writer in ["From Ann", "From Bea"] { _ = letters.add_source("Letter", writer, []) }
  open_dossier(tab, letters)
  tab.click("Add place")
  tab.type("Name", "Linz")
  tab.type("Began", "1940")
  tab.type("According to", "Let")
  for key in ["down", "down", "enter"] { tab.press(key) }
  tab.click("Save")
  expect tab.texts(css(".source .note, .source .facts li"))
    == ["From Bea", "The stay in Linz began in 1940."]
}

test "a clip's dates can go to a source that's switched off, and count once it's on" {
  tab = open_tab("/")
  tab.click("Add place")
  tab.type("Name", "Linz")
  tab.type("Began", "1940")
  tab.type("According to", "Harcourt House inventory, 1908")
  tab.press_in("Name", "enter")
  expect not tab.is_checked(inventory)
  expect edges(tab, "Linz").starts_with("Began no earlier than 3 October 1874.")
  tab.click(inventory)
  expect edges(tab, "Linz").starts_with("Began in 1940.")
}

// It has two clips of every kind and two sources, and they all have the same name.
fn namesakes() -> Dossier {
  var dossier = dossier_of([])
  for kind in Kind.all[..] + Kind.all { _ = dossier.add_clip("Voss", kind) }
  for _ in 0..2 { _ = dossier.add_source("Voss", "", []) }
  dossier
}

test "no two choices in a list read alike, though all the clips and sources have one name" {
  tab = open_tab("/")
  open_dossier(tab, namesakes())
  form = each("Add owner", "Add keeper", "Add place", "Add evidence")
  tab.click(form)
  if form != "Add evidence" { tab.type("According to", "Voss") }
  lists: List<Text> = [
    "[role=listbox] [role=option]",
    ".side-by-side label:first-child option",
    ".side-by-side label:nth-child(2) option",
    `[aria-label^="Subject"] option`,
  ]
  for list in lists {
    choices = tab.texts(css(list)).filter(choice => choice.contains("Voss"))
    expect choices.filter(choice => choices.count(other => other == choice) > 1) == []
  }

  expect tab.texts(role(:option)).any(choice => choice.contains("Voss"))
}

test "a title that two sources share isn't enough to choose one" {
  tab = open_tab("/")
  open_dossier(tab, namesakes())
  tab.click("Add place")
  tab.type("Name", "Linz")
  tab.type("According to", "Voss")
  tab.press_in("Name", "enter")
  expect tab.texts(css(".mistake"))
    == ["More than one source has that title. Pick one from the list."]
}

test "a new clip on any track can begin with the making, if a source is named for that" {
  tab = open_tab("/")
  open_dossier(tab, dossier_of([], [:made(dates("1937"))]))
  tab.click(each("Add owner", "Add keeper", "Add place"))
  tab.type("Name", "First")
  tab.click("Began with the making of the painting")
  tab.click("Save")
  expect tab.has_text(css(".mistake"), "Name the source")
  tab.type("According to", "Contract")
  tab.press_in("Name", "enter")
  expect edges(tab, "First").starts_with("Began in 1937.")
  expect tab.texts(css(".source cite")) == ["Contract"]
}

const mark = "Temporary, such as an exhibition"

fn edit_clip(tab: BrowserTab, label: Str) {
  tab.click(label)
  tab.click("Edit this clip")
}

test "marking a loan as temporary settles its contradiction, and Undo brings that back" {
  var dossier = exhibited([summer_show])
  dossier.replace_clip(Clip { ..dossier.clips[academy - 1], is_temporary: false })
  tab = open_tab("/")
  open_dossier(tab, dossier)
  expect tab.texts(css(".contradiction cite")) == ["S1", "S2", "S3"]
  expect tab.has_text(css(".contradiction"), "mark it as temporary")
  edit_clip(tab, "The loan to Academy")
  tab.click(mark)
  tab.click("Save")
  expect tab.count(css(".contradiction")) == 0
  go_to(tab, "1 June 1912")
  expect held(tab, :custody) == "Certain / Academy (on loan) / away from House"
  tab.click("Undo")
  expect tab.texts(css(".contradiction cite")) == ["S1", "S2", "S3"]
}

test "the mark outlasts a reload and another tab's renaming, and can be taken off" {
  (tab, other) = (open_tab("/"), open_tab("/"))
  open_dossier(tab, lent_on())
  other.reload()
  for each_tab in [tab, other] { edit_clip(each_tab, "The loan to Tate") }
  expect tab.is_checked(mark)
  tab.click(mark)
  tab.click("Save")
  other.type("Name", "Tate Gallery")
  other.click("Save")
  tab.reload()
  expect tab.texts(css(".clip .name > *")) == ["Museum", "Loan", "Tate Gallery", "Loan"]
  expect tab.texts(css(".contradiction cite")) == ["S1", "S2"]
}

test "only a keeper's or a place's form offers the mark, and only a new keeper's asks where" {
  tab = open_tab("/")
  (form, label) = each(
    ("Add owner", "Ownership by Clara Lindauer"),
    ("Add keeper", "Storage with Spedition Kranz"),
    ("Add place", "The stay in Paris"),
  )
  tab.click(form)
  expect tab.is_visible(mark) == (form != "Add owner") and not tab.is_visible("Where it was")
  if tab.is_visible(mark) { tab.click(mark) }
  expect tab.is_visible("Leave this blank if the painting stayed in the same place.")
    == (form == "Add keeper")
  tab.click("Cancel")
  edit_clip(tab, label)
  expect tab.is_visible(mark) == (form != "Add owner")
}

fn start_exhibition_from_kent(tab: BrowserTab) {
  records = ["1900", "1930"].map(year => [dated(1, :seen, year), dated(2, :seen, year)].list())
  open_dossier(tab, dossier_of([("Lord Ashe", :purchase), ("Kent", :location)], sources: records))
  tab.click("Add keeper")
  tab.type("Name", "Academy")
  tab.type("How they came to have it", "Loan")
  tab.click(mark)
  tab.type("Where it was", "London")
}

test "one form lays an exhibition and its town, and one Undo takes them back" {
  tab = open_tab("/")
  start_exhibition_from_kent(tab)
  owned = edges(tab, "Lord Ashe")
  tab.type("Began", "4 May 1912")
  tab.type("Ended", "27 July 1912")
  tab.type("According to", "Catalogue")
  tab.press_in("Name", "enter")
  expect tab.texts(css(".inspector h2")) == ["The loan to Academy"]
  go_to(tab, "1 June 1912")
  expect Track.all.map(track => held(tab, track))
    == ["Certain / Lord Ashe", "Certain / Academy (on loan)", "Certain / London / away from Kent"]
  go_to(tab, "1 January 1913")
  expect held(tab, :place) == "Certain / Kent"
  expect edges(tab, "Lord Ashe") == owned
  expect edges(tab, "London") == "Began on 4 May 1912. Ended on 27 July 1912."
  tab.click("Undo")
  expect tab.texts(css(".clip .name span")) == ["Lord Ashe", "Kent"]
  expect tab.texts(css(".source cite")) == ["S2", "S1"]
}

test "a town needs a source, and isn't laid if it's blank or the mark has been taken off" {
  tab = open_tab("/")
  start_exhibition_from_kent(tab)
  tab.click("Save")
  expect tab.has_text(css(".mistake"), "Name the source") and tab.count(css(".clip")) == 2
  if each(true, false) { tab.click(mark) } else { tab.type("Where it was", " ") }
  tab.click("Save")
  expect tab.texts(css(".clip .name span")) == ["Lord Ashe", "Academy", "Kent"]
}
