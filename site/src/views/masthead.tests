import test_tabs { BrowserTab, css, open_blank_tab }

with test_tabs

const will = "Use Will of Clara Lindauer, 1921"

fn open_with(saved: Str) -> BrowserTab {
  tab = open_blank_tab()
  tab.store(:local, "paintings", saved)
  tab.visit("/")
  tab
}

fn warnings(tab: BrowserTab) -> Int { tab.count(css(".masthead .alert")) }

fn dismiss_first(tab: BrowserTab) {
  tab.click(css(".masthead .alert:first-of-type button", text: "Dismiss…"))
  tab.click("Delete and dismiss")
}

test "work that can't be read can still be downloaded after an edit and a reload" {
  tab = open_with("[my work")
  expect warnings(tab) == 1 and tab.texts(css("h1")) == ["The Ferry at Dusk"]
  tab.click(will)
  tab.reload()
  expect warnings(tab) == 1
  tab.click("Download the saved text")
  expect tab.downloads().map(file => file.text()) == ["[my work"]
  dismiss_first(tab)
  tab.reload()
  expect warnings(tab) == 0 and not tab.is_checked(will)
}
