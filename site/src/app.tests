import test_tabs { css, open_tab }

with test_tabs

test "shortcuts work on the page, but not behind a form" {
  tab = open_tab("/")
  tab.click("Use Harcourt House inventory, 1908")
  tab.press("e")
  tab.press_in("Add a fact", "control+z")
  tab.click("Cancel")
  expect tab.is_checked("Use Harcourt House inventory, 1908")
  tab.press("control+z")
  expect not tab.is_checked("Use Harcourt House inventory, 1908")
  tab.press("?")
  expect tab.texts(css("dialog h2")) == ["How it works"]
}

test "the page and its largest form fit a phone" {
  tab = open_tab("/")
  tab.resize(360, 740)
  expect not tab.overflows_horizontally(css("html"))
  tab.click("Edit Whitlock family papers")
  expect not tab.overflows_horizontally(css("dialog"))
}

test "random use never panics" {
  set_time_limit(120s)
  tab = open_tab("/")
  tab.set_frame_rate(4)
  tab.run_random_steps(200)
}
