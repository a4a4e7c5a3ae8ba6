import test_tabs { BrowserTab, css, open_tab }
import ../views/browsing { choose_from_menu }

with test_tabs

type Edited = source | clip | painting

fn open_form(tab: BrowserTab, edited: Edited) {
  match edited {
    :source => tab.click(css(`.source:last-child button[aria-label^="Edit "]`))
    :clip => {
      tab.click(css("[data-track=custody] .heading + .clip button.name"))
      tab.click("Edit this clip")
    }
    :painting => choose_from_menu(tab, "Edit this painting…")
  }
}

fn fields(edited: Edited) -> List<Text> {
  match edited {
    :source => ["Source", "Quotation or note"]
    :clip => ["Name", "How they came to have it"]
    :painting => ["Title", "Artist", "Medium and size"]
  }
}

// The two words are names of kinds, so that they suit a select as well as a text field.
test "whichever fields two tabs edit, neither's work is lost without a word" {
  set_time_limit(120s)
  edited = each(Edited.source, Edited.clip, Edited.painting)
  labels = fields(edited)
  (mine, theirs) = (labels[each(0..labels.size)], labels[each(0..labels.size)])
  (tab, other) = (open_tab("/"), open_tab("/"))
  open_form(tab, edited)
  tab.type(mine, "Loan")
  open_form(other, edited)
  other.type(theirs, "Storage")
  other.click("Save")
  tab.click("Save")

  other.reload()
  open_form(other, edited)
  expect other.value(theirs).lower_ascii() == "storage"
  if mine == theirs {
    expect tab.has_text(css(".mistake"), "has been changed in another tab")
    expect tab.value(mine).lower_ascii() == "loan"
  } else {
    expect other.value(mine).lower_ascii() == "loan" and tab.count(css("dialog")) == 0
  }
}

test "the browser asks before it reloads or closes a form that has something to lose" {
  edited = each(Edited.all)
  tab = open_tab("/")
  open_form(tab, edited)
  tab.reload()
  expect tab.browser_messages().is_empty()
  open_form(tab, edited)
  tab.type(fields(edited)[0], "Something new")
  tab.reload()
  expect tab.browser_messages() == ["Leave site?"]
}
