import test_tabs { BrowserTab, css, open_blank_tab, open_tab }

with test_tabs

const will = "Use Will of Clara Lindauer, 1921"

fn open_with(saved: Str) -> BrowserTab {
  tab = open_blank_tab()
  tab.store(:local, "paintings", saved)
  tab.visit("/")
  tab
}

fn warnings(tab: BrowserTab) -> Int { tab.count(css(".masthead .alert")) }

fn dismiss_first(tab: BrowserTab) {
  tab.click(css(".masthead .alert:first-of-type button", text: "Dismiss…"))
  tab.click("Delete and dismiss")
}

test "work that can't be read can still be downloaded after an edit and a reload" {
  tab = open_with("[my work")
  expect warnings(tab) == 1 and tab.texts(css("h1")) == ["The Ferry at Dusk"]
  tab.click(will)
  tab.reload()
  expect warnings(tab) == 1
  tab.click("Download the saved text")
  expect tab.downloads().map(file => file.text()) == ["[my work"]
  dismiss_first(tab)
  tab.reload()
  expect warnings(tab) == 0 and not tab.is_checked(will)
}

// These are empty, damaged, and from some other version, with what a careless copy would alter.
const unreadable: List<Text> = ["", "[my work", "\{\"shelves\": \"Zürich 🖼\"}\r\n "]

type Choice = Int where 0 <= it <= 2
type Step = damage(Choice) | switch_source | start_painting | reload | dismiss
type Steps = List<(Bool, Step)> where it.size <= 8

// Presses every warning's button, and returns the files in the order of the warnings.
fn offered(tab: BrowserTab) -> List<Text> {
  before = tab.downloads().size
  for number in 1..=warnings(tab) {
    tab.click(css(".masthead .alert:nth-of-type({number}) button", text: "Download the saved text"))
  }

  tab.downloads()[before..].map(file => file.text())
}

test "whatever two tabs do, each text that couldn't be read is offered until it's dismissed" (
  first: Choice,
  steps: Steps,
) {
  set_time_limit(120s)
  tabs = [open_with(unreadable[first]), open_tab("/")]
  var kept = Set.of([unreadable[first]])
  var is_unsaved = true
  for (is_second, step) in [(false, Step.reload)] + steps {
    tab = tabs[Int(is_second)]
    match step {
      // The page can't stop another program from replacing what it has written itself.
      :damage(choice) => if not is_unsaved {
        tab.store(:local, "paintings", unreadable[choice])
        _ = kept.add(unreadable[choice])
        is_unsaved = true
      }
      :switch_source => if tab.is_visible(will) {
        tab.click(will)
        is_unsaved = false
      }
      :start_painting => {
        for label in ["Paintings", "New painting…"] { tab.click(label) }
        tab.type("Title", "Pears")
        tab.click("Save")
        is_unsaved = false
      }
      :reload => tab.reload()
      :dismiss => if offered(tab).first() is some(text) {
        _ = kept.swap_remove(text)
        dismiss_first(tab)
      }
    }

    for either in tabs {
      expect offered(either).sorted() == unreadable.filter(text => kept.has(text)).sorted()
    }
  }
}
