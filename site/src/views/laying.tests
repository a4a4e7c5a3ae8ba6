import test_tabs { BrowserTab, css, open_tab, wait }

with test_tabs

fn drag_back_from_1945_to_1938(tab: BrowserTab) {
  lane = css("[data-track=custody] .laying")
  year_width = tab.bounding_box(lane).width / 164.0
  tab.point_at(lane, (1945.5 - 1869.0) * year_width, 5.0)
  tab.pointer_down()
  tab.point_at(lane, (1938.5 - 1869.0) * year_width, 5.0)
  wait(100ms)
}

test "dragging along a track starts a clip with those years" {
  tab = open_tab("/")
  drag_back_from_1945_to_1938(tab)
  tab.pointer_up()
  expect tab.texts(css("dialog h2")) == ["Add keeper"]
  expect (tab.value(css("[aria-label=Began]")), tab.value(css("[aria-label=Ended]")))
    == ("1938", "1945")
}

test "Escape abandons the drag" {
  tab = open_tab("/")
  drag_back_from_1945_to_1938(tab)
  expect tab.count(css(".sketch")) == 1
  tab.press("escape")
  tab.pointer_up()
  expect tab.count(css(".sketch, dialog")) == 0
}
