import test_tabs { css, open_tab }
import ./steps { keys_shown }

with test_tabs

test "any landmark, doorway or route can be deleted, even if it's dropped, but no room or wall" {
  tab = open_tab("/")
  expect tab.count(css("button[aria-label^='Delete part']")) == 10
  tab.click("Keep part 10")
  tab.click("Delete part 10")
  tab.click("Delete part 9")
  expect keys_shown(tab) == "er er hl re st tk to wr" and tab.is_visible("16 of 39 kept")
}

test "a double click deletes one part" {
  tab = open_tab("/")
  tab.double_click("Delete part 11")
  expect tab.is_visible("17 of 40 kept")
}
