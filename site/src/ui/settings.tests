import test_tabs { BrowserTab, css, open_tab }
import ./steps { strokes_shown }

with test_tabs

// Where each braille dot is from the first one.
fn dot_pattern(tab: BrowserTab) -> List<(Int, Int)> {
  dots = strokes_shown(tab, 15)
  dots.map(dot => (dot[0] - dots[0][0], dot[1] - dots[0][1]))
}

fn top_wall_length(tab: BrowserTab) -> Int {
  wall = strokes_shown(tab, 10)[0]
  wall[2] - wall[0]
}

test "scaling halves the room and leaves its braille alone" {
  tab = open_tab("/")
  tab.click("Drop all")
  tab.click("Keep part 1")
  tab.type("Title", "")

  // W is dots 2456, and R is dots 1235.
  w_and_r: List<(Int, Int)> = [
    (0, 0), (25, -25), (25, 0), (25, 25), (60, -25), (60, 0), (60, 25), (85, 0),
  ]
  expect top_wall_length(tab) == 2590 and dot_pattern(tab) == w_and_r
  tab.type("Drawing size", "50")
  expect top_wall_length(tab) == 1295 and dot_pattern(tab) == w_and_r
}

test "the sheet follows the paper and the way that it's turned" {
  tab = open_tab("/")
  tab.type("Paper", "US Letter")
  expect tab.attribute(css(".preview .paper"), "viewBox") == "0 0 2794 2159"
  tab.click("Tall")
  expect tab.attribute(css(".preview .paper"), "viewBox") == "0 0 2159 2794"
}
