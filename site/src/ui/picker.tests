import test_tabs { css, open_tab }
import ./steps { open_sample }

with test_tabs

test "dragging a zoomed drawing picks nothing" {
  set_time_limit(120s)
  tab = open_tab("/")
  open_sample(tab, "New flat")
  tab.click(css(".blueprint button[aria-label='Zoom in']"))
  tab.point_at(css(".blueprint"), 100, 100)
  tab.pointer_down()
  tab.point_at(css(".blueprint"), 140, 120)
  tab.pointer_up()
  expect tab.is_visible("0 of 21 kept")
  tab.pointer_down()
  tab.pointer_up()
  expect tab.is_visible("1 of 21 kept")
}

test "zooming by a double click drops nothing" {
  set_time_limit(120s)
  tab = open_tab("/")
  tab.double_click(css("#shape-4"))
  expect tab.is_visible("18 of 41 kept")
}
