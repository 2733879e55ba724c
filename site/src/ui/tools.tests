import test_tabs { BrowserTab, css, open_blank_tab, open_tab, wait }
import ../geometry/plane { Vec }
import ../layout/fixtures { in_rooms, rooms }
import ./steps {
  click_on_sheet, corners_of, keys_shown, load_shapes, messages, open_sample, open_shapes,
  point_on_sheet, ringed, saved, touch_sheet, wall_ends,
}

with test_tabs

fn name_new_part(tab: BrowserTab, number: Int, name: Str) {
  expect tab.is_focused("Name of part {number}") and tab.is_checked("Keep part {number}")
  tab.type("Name of part {number}", name)
}

fn expect_blocked_way(tab: BrowserTab) {
  expect corners_of(tab, 3) == [(30, 60), (200, 60)] and keys_shown(tab) == "gy of wa ya"
  expect tab.count(css("[aria-label='Keys and textures'] li")) == 4
  expect messages(tab) == ["Way crosses a wall with no doorway."] and ringed(tab) == (130, 60)
}

test "a landmark and a route are added by mouse" {
  set_time_limit(120s)
  tab = open_shapes([rooms])
  tab.click("Landmark tool")
  click_on_sheet(tab, 30, 60)
  name_new_part(tab, 3, "You are here")
  tab.click("Route tool")
  click_on_sheet(tab, 32, 62)
  click_on_sheet(tab, 200, 64)
  tab.press("enter")
  name_new_part(tab, 4, "Way")
  expect_blocked_way(tab)
}

fn press_each(tab: BrowserTab, keys: [(Str, Int)]) {
  for (key, times) in keys {
    for _ in 0..times { tab.press(key) }
  }
}

test "a landmark and a route are added by keyboard" {
  set_time_limit(120s)
  tab = open_shapes([rooms])

  // The cursor starts in the middle of the paper, at 129,53.5.
  tab.press_in("Landmark tool", "enter")
  press_each(tab, [("shift+left", 10), ("right", 1), ("shift+down", 1), ("up", 4), ("enter", 1)])
  name_new_part(tab, 3, "You are here")
  tab.press_in("Route tool", "space")
  press_each(tab, [("right", 2), ("down", 2), ("space", 1)])
  press_each(tab, [("shift+right", 17), ("left", 2), ("down", 2), ("space", 1), ("enter", 1)])
  name_new_part(tab, 4, "Way")
  expect_blocked_way(tab)
}

fn tap_sheet(tab: BrowserTab, x: F64, y: F64) {
  touch_sheet(tab, x, y)
  tab.finger_up()
  wait(1s)
}

test "a landmark and a route are added by touch, on a phone" {
  set_time_limit(120s)
  tab = open_blank_tab()
  tab.add_touch_screen()
  tab.resize(360, 740)
  tab.visit("/")
  load_shapes(tab, [rooms])
  tab.tap("Landmark tool")
  tap_sheet(tab, 30, 60)
  name_new_part(tab, 3, "You are here")
  tab.tap("Route tool")
  tap_sheet(tab, 32, 62)
  tap_sheet(tab, 200, 64)
  expect not tab.overflows_horizontally(css("html"))
  tab.tap("Finish route")
  name_new_part(tab, 4, "Way")
  expect_blocked_way(tab)
}

// The last line of what's shown before a click.
fn ghost(tab: BrowserTab) -> List<(Int, Int)> {
  path = tab.attribute(css(".outline"), "d") else panic("nothing is shown")
  path.cut_last('M').1?.split('L').list().map(end => {
    [some(x), some(y)] = end.words().list().map(it => it.to_float()) else panic("not a point")
    in_rooms(Vec(x, y))
  }) else []
}

test "a doorway is shown where it will go, and a click that's far from a wall says why not" {
  set_time_limit(120s)
  tab = open_shapes([rooms])
  tab.click("Doorway tool")
  click_on_sheet(tab, 60, 60)
  expect ghost(tab) == [] and tab.is_disabled("Undo")
  expect tab.is_visible("A doorway has to be within 5 mm of a kept wall or an area's edge.")
  point_on_sheet(tab, 132, 7)
  expect ghost(tab).sorted() == [(130, 4), (130, 16)] and wall_ends(tab) == [0, 1200]
  click_on_sheet(tab, 132, 7)
  expect wall_ends(tab) == [0, 32, 168, 1200] and messages(tab) == []

  // Its name has the focus, but there's no typing to undo.
  tab.press("ctrl+z")
  expect wall_ends(tab) == [0, 1200] and tab.is_disabled("Undo")
}

test "Escape leaves no trace of a route, wherever the focus is, and one point isn't enough" {
  set_time_limit(120s)
  tab = open_shapes([rooms])
  before = saved(tab)
  tab.click("Route tool")
  click_on_sheet(tab, 30, 30)
  tab.press("enter")
  expect tab.is_visible("A route needs at least two points.") and tab.is_disabled("Finish route")
  click_on_sheet(tab, 90, 30)
  point_on_sheet(tab, 94, 90)
  expect ghost(tab) == [(90, 30), (90, 90)]
  tab.press_in(each("Place on the sheet", "Title"), "escape")
  expect saved(tab) == before and tab.is_disabled("Undo") and tab.count(css(".outline")) == 0
  tab.click("Route tool")
  expect tab.count(css(".point")) == 0
}

test "the sheet is zoomed and panned with a tool in hand, and a click still lands true" {
  set_time_limit(120s)
  tab = open_shapes([rooms])
  whole = tab.bounding_box(css(".sheet"))
  tab.click("Route tool")
  tab.press("+")
  wait(1s)
  zoomed = tab.bounding_box(css(".sheet"))
  expect zoomed.width > whole.width * 1.2
  point_on_sheet(tab, 120, 60)
  tab.pointer_down()
  point_on_sheet(tab, 140, 60)
  tab.pointer_up()
  wait(1s)
  expect tab.bounding_box(css(".sheet")).x > zoomed.x + 20.0 and tab.count(css(".point")) == 0
  click_on_sheet(tab, 110, 50)

  // The view follows the cursor.
  press_each(tab, [("shift+right", 14), ("space", 1)])
  wait(1s)
  expect tab.bounding_boxes(css(".point"))[1].overlaps(whole)
  tab.press("enter")
  expect corners_of(tab, 2) == [(110, 50), (250, 50)]
}

test "a route that's begun is given up with its drawing, and a blank sheet has no tools" {
  set_time_limit(120s)
  tab = open_tab("/")
  tab.click("Route tool")
  tab.press("space")
  expect tab.count(css(".point")) == 1
  open_sample(tab, "Mill Park")
  expect tab.count(css(".point")) == 0
  tab.click("Route tool")
  tab.click("Drop all")
  expect tab.is_disabled("Route tool") and not tab.is_visible("Cancel")
}
