import test_tabs { BrowserTab, css, open_tab, wait }
import ./browsing { open_with_shelf, start_painting, will }

with test_tabs

fn warnings(tab: BrowserTab) -> Int { tab.count(css(".masthead .alert")) }

fn dismiss_first(tab: BrowserTab) {
  tab.click(css(".masthead .alert:first-of-type button", text: "Dismiss…"))
  tab.click("Delete and dismiss")
}

test "work that can't be read can still be downloaded after an edit and a reload" {
  tab = open_with_shelf("[my work")
  expect warnings(tab) == 1 and tab.texts(css("h1")) == ["The Ferry at Dusk"]
  tab.click(will)
  tab.reload()
  expect warnings(tab) == 1
  tab.click("Download the saved text")
  expect tab.downloads().map(file => file.text()) == ["[my work"]
  dismiss_first(tab)
  tab.reload()
  expect warnings(tab) == 0 and not tab.is_checked(will)
}

// These are empty, damaged, and from some other version, with what a careless copy would alter.
const unreadable: List<Text> = ["", "[my work", "\{\"shelves\": \"Zürich 🖼\"}\r\n "]

type Choice = Int where 0 <= it <= 2
type Step = damage(Choice) | switch_source | start_painting | reload | dismiss
type Steps = List<(Bool, Step)> where it.size <= 5

// Presses every warning's button, and returns the files in the order of the warnings.
fn offered(tab: BrowserTab) -> List<Text> {
  // A tab drops any downloads past ten in quick succession.
  wait(1s)
  before = tab.downloads().size
  for number in 1..=warnings(tab) {
    tab.click(css(".masthead .alert:nth-of-type({number}) button", text: "Download the saved text"))
  }

  tab.downloads()[before..].map(file => file.text())
}

test "whatever two tabs do, each text that couldn't be read is offered until it's dismissed" (
  first: Choice,
  steps: Steps,
) {
  set_time_limit(120s)
  tabs = [open_with_shelf(unreadable[first]), open_tab("/")]
  var kept = Set.of([unreadable[first]])
  var is_unsaved = true
  for (is_second, step) in steps {
    tab = tabs[Int(is_second)]
    match step {
      // The page can't stop another program from replacing what it has written itself.
      :damage(choice) => if not is_unsaved {
        tab.store(:local, "paintings", unreadable[choice])
        _ = kept.add(unreadable[choice])
        is_unsaved = true
      }
      :switch_source => if tab.is_visible(will) {
        tab.click(will)
        is_unsaved = false
      }
      :start_painting => {
        start_painting(tab, "Pears")
        is_unsaved = false
      }
      :reload => tab.reload()
      :dismiss => if offered(tab).first() is some(text) {
        _ = kept.swap_remove(text)
        if tab.stored(:local, "paintings") == text { is_unsaved = false }
        dismiss_first(tab)
      }
    }

    for either in tabs { expect warnings(either) == kept.size }
  }

  for either in tabs {
    expect offered(either).sorted() == unreadable.filter(text => kept.has(text)).sorted()
  }
}

test "later damage doesn't push out the earlier text, and each is dismissed by itself" {
  tab = open_tab("/")
  for text in unreadable {
    tab.store(:local, "paintings", text)
    tab.click(will)
  }

  tab.reload()
  expect offered(tab) == unreadable
  dismiss_first(tab)
  tab.reload()
  expect offered(tab) == unreadable[1..].list()
}

test "if the damage comes while the page is open, dismissing it saves the work on the screen" {
  tab = open_tab("/")
  tab.click(will)
  tab.store(:local, "paintings", "[my work")
  dismiss_first(tab)
  expect not tab.is_checked(will)
  tab.reload()
  expect warnings(tab) == 0 and not tab.is_checked(will)
}

test "the text is kept if the user thinks better of dismissing it" {
  tab = open_with_shelf("[my work")
  tab.click("Dismiss…")
  tab.click("Cancel")
  tab.reload()
  expect offered(tab) == ["[my work"]
}

test "text that this tab first meets as it saves is offered too" {
  tab = open_tab("/")
  tab.store(:local, "paintings", "[my work", is_heard: false)
  tab.click(will)
  expect offered(tab) == ["[my work"]
}

test "dismissing doesn't delete work that another tab has saved meanwhile" {
  (tab, other) = (open_with_shelf("[my work"), open_tab("/"))
  tab.click("Dismiss…")
  other.click(will)
  tab.click("Delete and dismiss")
  tab.reload()
  expect warnings(tab) == 0 and warnings(other) == 0 and not tab.is_checked(will)
}

test "with no room for a copy, the text is still offered, and dismissing it loses no edit" {
  tab = open_with_shelf("[my work")
  tab.set_storage_full(true)
  tab.click(will)
  expect offered(tab) == ["[my work"]
  tab.set_storage_full(false)
  dismiss_first(tab)
  tab.reload()
  expect warnings(tab) == 0 and not tab.is_checked(will)
}

fn damage_the_one_version(tab: BrowserTab) {
  [key] = tab.stored_keys(:local).filter(it => it.starts_with("paintings/")) else panic("not one")
  tab.store(:local, key, "[my work")
}

test "one painting that can't be read is offered, and the others still open" {
  tab = open_tab("/")
  start_painting(tab, "Pears")
  damage_the_one_version(tab)
  tab.reload()
  tab.click(will)
  expect offered(tab) == ["[my work"]
  dismiss_first(tab)
  tab.reload()
  expect warnings(tab) == 0 and not tab.is_checked(will)
}

test "if that damage comes while the page is open, the painting stays, and is saved again" {
  tab = open_tab("/")
  tab.click(will)
  damage_the_one_version(tab)
  expect offered(tab) == ["[my work"] and not tab.is_checked(will)
  dismiss_first(tab)
  tab.reload()
  expect warnings(tab) == 0 and not tab.is_checked(will)
}
