import test_tabs { BrowserTab, css, open_tab, wait }
import ../layout/fixtures
import ../rules/texture { Texture }
import ./steps { load, load_shapes, messages, open_sample, open_shapes, ringed, wall_ends }

with test_tabs

test "a wider finger spacing finds the route's doorway too tight" {
  tab = open_tab("/")
  tab.type("Finger spacing", "8")
  expect tab.is_visible("No crowding and no clashes")

  // The door is 18 units wide, at 159 mm to 156. Half of that is 9.2 mm, and the lines take 0.6.
  tab.type("Finger spacing", "9")
  expect messages(tab)
    == ["Training kitchen and Route are 8.6 mm apart.", "Hall and Route are 8.6 mm apart."]
  expect tab.is_visible("2 things to look at") and tab.texts(css(".marker")) == ["1", "2"]
}

test "a warning lights up its parts, and goes when its advice is taken" {
  tab = open_tab("/")
  tab.click("Keep part 19")
  expect messages(tab)
    == ["Hall and Fountain are 2.1 mm apart.", "Fountain has no room for its texture."]
  tab.click(css("ol li:first-child button"))
  expect tab.texts(css(".selected .part-key")) == ["hl", "fo"] and tab.count(css(".glow")) == 2
  tab.type("Kind of part 19", "Landmark")
  expect messages(tab) == ["Hall and Fountain are 2.3 mm apart."]

  // The east wall is 277 mm across the sheet, and the fountain is 110 mm down it.
  expect tab.attribute(css(".ring"), "cx")?.to_float() is some(x) and x.is_near(2752.0, 2.0)
  expect tab.attribute(css(".ring"), "cy")?.to_float() is some(y) and y.is_near(1105.0, 35.0)
  tab.type("Paper", "A3")
  expect messages(tab) == [] and tab.count(css(".marker")) == 0
}

test "an empty sheet isn't called a good one" {
  tab = open_tab("/")
  open_sample(tab, "New flat")
  expect tab.texts(css(".verdict")) == ["Nothing to check yet"]
}

test "a long list of warnings is cut short, but not before its last clash" {
  rooms = List.filled_by(33, i => "area rect {i * 4} 0 4 4 r{i}").join("\n")
  var source = fixtures.drawing_of([rooms])
  source.textures = Map.of(source.parts, part => (part.name, Texture.dots))
  tab = open_tab("/")
  load(tab, source)
  expect messages(tab).count(it => it.contains("touches")) == 32
  expect tab.is_visible("These are the first 32. Try keeping fewer parts.")
}

fn every_message(tab: BrowserTab) -> List<Text> {
  while tab.is_visible("Show more") { tab.click("Show more") }

  messages(tab)
}

test "a missing texture can be found behind thirty other warnings" {
  tab = open_tab("/")
  tab.click("Keep all")
  expect messages(tab).size == 30
  expect every_message(tab).has("Fountain has no room for its texture.")
}

test "every warning that's counted can be read, and is then ringed" {
  set_time_limit(120s)
  count = each(1, 30, 31, 60, 61)
  posts = List.filled_by(count, i => "landmark circle {i % 10 * 9} {i / 10 * 9} 1").join("\n")
  tab = open_shapes([posts])
  expect every_message(tab) == List.filled_by(count, i => "Landmark {i + 1} isn't in the legend.")
  expect tab.count(css(".marker")) == count
}

test "a symbol that's used again is listed and ringed, until a landmark is dropped" {
  names = ["You are here", "Lift", "Toilet", "Desk", "Stairs down"]
  posts =
    List.filled_by(names.size, i => "landmark circle {30 + i * 50} 60 3 {names[i]}").join("\n")
  tab = open_shapes(["area rect 0 0 259 120 Hall", posts])
  expect tab.texts(css("ol li strong")) == ["Same symbol"]
  expect messages(tab) == ["Stairs down has the same symbol as You are here, a ring."]
  expect tab.attribute(css(".ring"), "cx")?.to_float() == 2490.0
  tab.click("Keep part 5")
  expect messages(tab) == [] and tab.count(css(".marker")) == 0 and tab.is_visible("A square")
}

test "a blocked route's doorway opens the wall, until it's undone or deleted" {
  tab = open_shapes([fixtures.rooms, "route line 30,60 200,60 Way"])
  expect tab.texts(css("ol li strong")) == ["Route blocked"] and ringed(tab) == (130, 60)
  tab.click("Add a doorway")

  // Each line stops 0.8 mm short, for its round end.
  expect wall_ends(tab) == [0, 532, 668, 1200] and messages(tab) == []
  expect tab.is_focused("Name of part 4") and tab.value("Kind of part 4") == "doorway"
  tab.click("Delete part 4")
  expect wall_ends(tab) == [0, 1200] and messages(tab) == ["Way crosses a wall with no doorway."]
  tab.click("Undo")
  expect messages(tab) == []
  tab.click("Undo")
  expect tab.is_visible("3 of 3 kept") and tab.is_disabled("Undo")
}

test "a double click on the first of two blocked crossings adds one doorway" {
  set_time_limit(120s)
  tab = open_shapes([fixtures.rooms, "route line 30,30 200,30 200,90 30,90 Way"])
  first = css("ol li:first-child .remedy")
  place = tab.bounding_box(first)
  tab.double_click(first)
  expect tab.is_visible("4 of 4 kept") and tab.texts(css("ol li strong")) == ["Route blocked"]
  expect ringed(tab) == (130, 90) and tab.bounding_box(first) == place
}

test "a doorway isn't added to a full drawing" {
  tab = open_shapes([fixtures.rooms, "route line 30,60 200,60 Way", "rect 0 0 9 9\n".repeat(497)])
  tab.click("Add a doorway")
  expect tab.is_visible("A drawing can't have over 500 parts.") and tab.is_disabled("Undo")
}

test "at 1440 by 900 four long warnings show whole, over a sign that goes at the list's end" {
  set_time_limit(120s)
  route = "route line 30,10 200,10 200,40 30,40 The way to the training kitchen"
  tab = open_tab("/")
  tab.resize(1440, 900)
  load_shapes(tab, [fixtures.rooms, "{route}\n".repeat(16)])
  (sign, list) = (tab.bounding_box(css(".more")), tab.bounding_box(css(".scroller")))
  fourth = tab.bounding_box(css("ol li:nth-child(4)"))
  expect fourth.y + fourth.height <= sign.y
    and sign.overlaps(list)
    and sign.y + sign.height <= 900.0

  // The pointer reaches the sign at first, and then the list's blank end, which has covered it.
  tab.point_at(css(".more"), 5, 5)
  tab.scroll_by(css(".scroller"), 0, 9000)
  wait(1s)
  last = tab.bounding_box(css("ol li:last-child"))
  expect tab.bounding_box(css(".more")).y >= last.y + last.height - 1.0
  tab.point_at(css("ol"), 5, tab.bounding_box(css("ol")).height - 5.0)
}
