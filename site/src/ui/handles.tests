import test_tabs { BrowserTab, css, open_blank_tab, open_tab, wait }
import ../layout/fixtures { drawing_of, on_sheet, rooms }
import ./steps {
  click_on_sheet, corners_of, download, drop_file, load_shapes, messages, open_shapes, pixels,
  point_on_sheet, saved, strokes_shown, touch_sheet, wall_ends,
}

with test_tabs

const way = "landmark circle 30 60 3 You are here\nroute line 30,60 200,60 Way"
const door = "doorway line 130,54 130,66"
const blocked = "Way crosses a wall with no doorway."

fn drag(tab: BrowserTab, from: (F64, F64), to: (F64, F64)) {
  point_on_sheet(tab, from.0, from.1)
  tab.pointer_down()
  point_on_sheet(tab, to.0, to.1)
  tab.pointer_up()
  wait(1s)
}

test "a doorway is dragged, undone, kept and deleted" {
  set_time_limit(120s)
  tab = open_shapes([rooms, way])
  tab.click("Add a doorway")
  drag(tab, (130, 60), (133, 30))
  expect corners_of(tab, 4).sorted() == [(130, 24), (130, 36)] and messages(tab) == [blocked]
  expect wall_ends(tab).size == 4 and wall_ends(tab)[2] < 400
  tab.click("Undo")
  expect wall_ends(tab) == [0, 532, 668, 1200] and messages(tab) == []

  sheet = strokes_shown(tab, 10)
  tab.reload()
  expect strokes_shown(tab, 10) == sheet
  working_copy = download(tab, "Working copy, to open later")
  other = open_tab("/", browser: "other")
  drop_file(other, working_copy.body)
  expect strokes_shown(other, 10) == sheet and saved(other) == saved(tab)

  click_on_sheet(tab, 130, 60)
  tab.click("Delete Doorway 5")
  expect wall_ends(tab) == [0, 1200] and messages(tab) == [blocked]
}

test "a doorway goes back if no wall is near, and so does a drag that's canceled" {
  set_time_limit(120s)
  tab = open_shapes([rooms, door])
  drag(tab, (130, 60), (60, 60))
  expect tab.is_visible("A doorway has to be within 5 mm of a kept wall or an area's edge.")
  point_on_sheet(tab, 130, 60)
  tab.pointer_down()
  point_on_sheet(tab, 130, 30)
  expect tab.count(css(".outline")) == 1
  tab.press("escape")
  point_on_sheet(tab, 130, 20)
  tab.pointer_up()
  expect wall_ends(tab) == [0, 532, 668, 1200] and tab.is_disabled("Undo")
}

test "a landmark and the route that starts there move apart, and a click switches between them" {
  set_time_limit(120s)
  tab = open_shapes([rooms, way])
  drag(tab, (30, 60), (60, 30))
  expect corners_of(tab, 2)[0] == (60, 27) and corners_of(tab, 3) == [(30, 60), (200, 60)]
  tab.click("Undo")
  click_on_sheet(tab, 30, 60)
  click_on_sheet(tab, 30, 60)
  expect tab.is_focused("Move point 1 of Way") and tab.is_disabled("Undo")
  drag(tab, (30, 60), (60, 30))
  expect corners_of(tab, 2)[0] == (30, 57) and corners_of(tab, 3) == [(60, 30), (200, 60)]
}

test "the arrows carry a handle, and Enter or leaving it is one step of Undo" {
  tab = open_shapes([rooms, way, door])
  tab.press_in("Move point 2 of Way", "shift+down")
  for key in ["shift+down", "shift+down", "shift+down", "left", "left"] { tab.press(key) }

  expect tab.is_disabled("Undo")
  tab.press(each("enter", "tab"))
  expect corners_of(tab, 3) == [(30, 60), (198, 100)]
  tab.press("ctrl+z")
  expect corners_of(tab, 3) == [(30, 60), (200, 60)] and tab.is_disabled("Undo")
}

test "Escape puts a handle back, and Delete removes its part" {
  tab = open_shapes([rooms, way, door])
  tab.press_in("Move Doorway 5", "shift+up")
  tab.press("escape")
  tab.press("enter")
  expect tab.is_disabled("Undo")
  tab.press("delete")
  expect saved(tab).parts.size == 4 and messages(tab) == [blocked]
}

test "a handle is let go when another tab changes the drawing" {
  tab = open_shapes([rooms, way, door])
  tab.press_in("Move Doorway 5", "shift+up")
  load_shapes(tab, [rooms])
  tab.press("enter")
  expect saved(tab) == drawing_of([rooms]) and tab.count(css(".outline")) == 0
}

fn slide(tab: BrowserTab, x: F64, y: F64, finger: Int = 1) {
  at = on_sheet(x, y) * pixels(tab)
  tab.finger_move(css(".sheet"), at.x, at.y, finger: finger)
}

test "a finger drags a handle on a phone, but a pinch that starts on one only zooms" {
  set_time_limit(120s)
  tab = open_blank_tab()
  tab.add_touch_screen()
  tab.resize(360, 740)
  tab.visit("/")
  load_shapes(tab, [rooms, door])
  touch_sheet(tab, 130, 60)
  slide(tab, 133, 30)
  tab.finger_up()
  expect corners_of(tab, 2).sorted() == [(130, 24), (130, 36)]

  (before, whole) = (saved(tab), pixels(tab))
  touch_sheet(tab, 130, 30)
  touch_sheet(tab, 170, 30, finger: 2)
  slide(tab, 90, 30)
  tab.finger_up(finger: 2)
  tab.finger_up()
  expect saved(tab) == before and pixels(tab) > 1.5 * whole
}

test "a zoomed sheet pans, and its handles are dragged without panning it" {
  set_time_limit(120s)
  tab = open_shapes([rooms, door])
  tab.click(css(".preview button[aria-label='Zoom in']"))
  wait(1s)
  start = tab.bounding_box(css(".sheet"))
  drag(tab, (100, 60), (120, 60))
  panned = tab.bounding_box(css(".sheet"))
  expect panned.x > start.x + 50.0
  drag(tab, (130, 60), (131, 40))
  expect corners_of(tab, 2).sorted() == [(130, 34), (130, 46)]
  expect tab.bounding_box(css(".sheet")) == panned
}

test "Tab brings a handle into a zoomed sheet's view" {
  set_time_limit(120s)
  tab = open_shapes([rooms, "landmark circle 9 9 3 Tap\nlandmark circle 250 110 3 Bin"])
  tab.press_in("Move Tap", "+")
  tab.press("+")
  tab.press("tab")
  wait(1s)
  frame = tab.bounding_box(css(".preview .zoomable-frame"))
  expect tab.bounding_box("Move Bin").overlaps(frame)

  // The browser hasn't also scrolled the frame, which would put part of the sheet out of reach.
  expect tab.bounding_box(css(".preview .zoomable-fit")) == frame
}

test "a full drawing takes no new landmark, but one of its own can be moved" {
  set_time_limit(120s)
  tab = open_shapes([rooms, "landmark circle 30 60 3 Tap", "rect 0 0 9 9\n".repeat(497)])
  tab.click("Landmark tool")
  tab.press("enter")
  expect tab.is_visible("A drawing can't have over 500 parts.") and tab.is_disabled("Undo")
  tab.click("Cancel")
  tab.press_in("Move Tap", "shift+right")
  tab.press("enter")
  expect corners_of(tab, 2)[0] == (40, 57) and saved(tab).parts.size == 500
}

test "nothing of the tools is printed or downloaded" {
  set_time_limit(120s)
  tab = open_shapes([rooms, way, door])
  plain = download(tab, "SVG of the diagram")
  expect tab.is_visible("Move Doorway 5")
  tab.set_printing(true)
  expect not tab.is_visible("Move Doorway 5")
  tab.set_printing(false)

  tab.click("Route tool")
  tab.press("space")
  expect download(tab, "SVG of the diagram") == plain and tab.is_visible(css(".point"))
  tab.set_printing(true)
  expect not tab.is_visible(css(".point")) and not tab.is_visible("Route tool")
}

test "a traced route has fewer dots than points, but each point can be moved" {
  set_time_limit(120s)
  points = List.filled_by(201, i => "{20.0 + F64(i) * 0.45},60")
  tab = open_shapes([rooms, "route line {points.join(" ")} Way"])
  expect tab.count(css(".handles button")) == 41
  tab.press_in("Move point 1 of Way", "tab")
  tab.press("tab")
  expect tab.is_focused("Move point 3 of Way")
  drag(tab, (65.9, 60), (66, 30))
  expect corners_of(tab, 2).find_where(it => it.1 == 30) == 102
}

test "a key that's held down deletes one part, and adds none" {
  tab = open_shapes([rooms, door, "doorway line 130,24 130,36"])
  tab.focus("Move Doorway 3")
  tab.key_down("delete")
  tab.key_repeat("delete")
  tab.key_up("delete")
  expect saved(tab).parts.size == 3
  tab.focus("Landmark tool")
  tab.key_down("enter")
  tab.key_repeat("enter")
  tab.key_up("enter")
  expect tab.is_focused("Place on the sheet") and saved(tab).parts.size == 3
}

test "a landmark is added outside the building, dragged off the paper, and deleted without a trace" {
  set_time_limit(120s)
  tab = open_shapes([rooms])
  tab.type("Key for Gym", "zz")
  tab.press("enter")
  tab.type("Texture for Gym", "Grid")
  (before, sheet) = (saved(tab), strokes_shown(tab, 10))
  tab.click("Landmark tool")
  click_on_sheet(tab, -10, 60)
  tab.type("Name of part 3", "Bus stop")
  expect corners_of(tab, 2)[0] == (-10, 58) and strokes_shown(tab, 10)[0][0] > 300
  expect tab.value("Key for Gym") == "zz" and tab.value("Texture for Gym") == "grid"

  // It stops at the paper's edge, and the rooms are then fitted to its left.
  drag(tab, (2, 60), (340, 60))
  expect corners_of(tab, 2)[0].0 == 279 and strokes_shown(tab, 10)[0][0] == 190
  tab.click("Delete Bus stop")
  expect saved(tab) == before and strokes_shown(tab, 10) == sheet
}

const rooms_with_tap = "{rooms}\nlandmark circle 30 60 3 Tap"

test "the keys zoom the sheet from 1 to 8 times, on a dot or with a tool in hand" {
  set_time_limit(120s)
  tab = open_shapes([rooms_with_tap])
  whole = pixels(tab)
  if each(true, false) { tab.focus("Move Tap") } else { tab.click("Route tool") }

  for (key, times) in [("+", 2), ("=", 4), ("+", 8), ("+", 8), ("-", 4), ("0", 1), ("-", 1)] {
    tab.press(key)
    wait(1s)
    expect (pixels(tab) / whole).is_near(F64(times), 0.001)
  }
}

test "Backspace on a dot deletes its part" {
  tab = open_shapes([rooms_with_tap])
  tab.press_in("Move Tap", "backspace")
  expect saved(tab) == drawing_of([rooms])
}

test "a double click on Cancel puts the tool away, and doesn't go on to delete the lit part" {
  set_time_limit(120s)
  tab = open_shapes([rooms_with_tap])
  tab.focus("Move Tap")
  tab.click("Route tool")
  cancel = tab.bounding_box("Cancel")
  tab.double_click("Cancel")
  expect not tab.is_visible("Cancel") and tab.bounding_box("Delete Tap").overlaps(cancel)
  expect saved(tab).parts.size == 3
}
