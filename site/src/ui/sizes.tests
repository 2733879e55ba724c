import test_tabs { BrowserTab, css, open_tab, wait }
import ./steps { load_shapes, messages }

with test_tabs

const slider = "[aria-label='Drawing size']"

fn open_laptop() -> BrowserTab {
  tab = open_tab("/")
  tab.resize(1440, 900)
  tab
}

fn is_on_screen(tab: BrowserTab, selector: Str) -> Bool {
  box = tab.bounding_box(css(selector))
  box.y >= 0.0 and box.y + box.height <= 900.0 and box.x + box.width <= 1440.0
}

fn shows_sizes(tab: BrowserTab) -> Bool {
  ["[aria-label='Paper']", "[aria-label='Which way round']", slider].all(
    it => is_on_screen(tab, it)
  )
}

test "at 1440 by 900 every setting is in view when there are no warnings" {
  set_time_limit(120s)
  tab = open_laptop()
  expect messages(tab) == [] and shows_sizes(tab)
  expect is_on_screen(tab, "[aria-label='The sheet']")
}

test "at 1440 by 900 the sizes are in view with 30 warnings or more, of which four show whole" {
  set_time_limit(120s)

  // The first four names use up the symbols, and each warning takes five lines.
  count = each(30, 31)
  posts =
    List.filled_by(count + 4, i => "landmark circle {i % 7 * 40} {i / 7 * 30} 1 Fire exit {i}")
  tab = open_laptop()
  load_shapes(tab, [posts.join("\n")])
  expect tab.is_visible("{count} things to look at") and shows_sizes(tab)
  (fourth, sign) = (tab.bounding_box(css("ol li:nth-child(4)")), tab.bounding_box(css(".more")))
  expect fourth.height > 105.0 and fourth.y + fourth.height <= sign.y and is_on_screen(tab, ".more")
  expect count == 30 or is_on_screen(tab, "[aria-label='Warnings'] .spread button")
}

test "the drawing's size stays under the pointer as warnings come and go, even after a scroll" {
  set_time_limit(120s)
  tab = open_laptop()
  start = tab.bounding_box(css(slider))
  tab.point_at(css(slider), start.width - 8.0, start.height / 2.0)
  tab.pointer_down()
  tab.point_at(css(slider), 2, start.height / 2.0)
  tab.pointer_up()
  expect tab.value("Drawing size") == "30" and messages(tab).size > 5
  expect tab.bounding_box(css(slider)) == start

  // With a long list, the title is reached by scrolling.
  expect not is_on_screen(tab, "[aria-label='The sheet']")
  tab.scroll_by(css(".verdict"), 0, 9000)
  wait(1s)
  expect is_on_screen(tab, "[aria-label='The sheet']") and tab.bounding_box(css(slider)) == start
  tab.point_at(css(slider), 8, start.height / 2.0)
  tab.pointer_down()
  tab.point_at(css(slider), start.width - 2.0, start.height / 2.0)
  expect messages(tab) == [] and tab.bounding_box(css(slider)) == start
}
