import test_tabs { BrowserTab, css, open_tab }
import ../layout/fixtures { hemmed_in_room, numbered_rooms }
import ./steps {
  clinic_keys, download, drop_file, keys_shown, legend_shown, messages, open_sample, open_shapes,
  ringed, strokes_shown,
}

with test_tabs

const what_a_key_is = "A key is two letters, from a to z, or one to three digits."

fn enter_key(tab: BrowserTab, name: Str, key: Str) {
  tab.type("Key for {name}", key)
  tab.press("enter")
}

test "the page works round one chosen texture, and reports a clash between two" {
  tab = open_tab("/")
  tab.type("Texture for Toilet", "Grid")
  expect messages(tab) == []
  tab.type("Texture for Reception", "Grid")
  expect messages(tab) == ["Toilet touches Reception, and both are grid."]
  tab.type("Texture for Toilet", "Auto")
  expect messages(tab) == []
}

test "a chosen key shows on the diagram and once in the legend, until it's cleared" {
  tab = open_tab("/")
  enter_key(tab, "Toilet", "WC")
  expect keys_shown(tab) == "er er hl re ro st tk wc wr ya"
  tab.click("Legend")
  expect tab.texts(css(".preview .caption")).join("|")
    == "Key: Eye clinic|er|Exam room|hl|Hall|"
      + "re|Reception|ro|Route|st|Stairs|tk|Training kitchen|wc|Toilet|wr|Waiting room|ya|You are here"
  tab.click("Diagram")
  enter_key(tab, "Toilet", "")
  expect keys_shown(tab) == clinic_keys
}

test "a key that's taken, unreadable or half typed is refused, with the reason" {
  tab = open_tab("/")
  enter_key(tab, "Toilet", "st")
  expect tab.is_visible("“st” is the key for Stairs.")
  enter_key(tab, "Toilet", "ab")
  expect tab.is_visible("“ab” is easy to misread in braille.")
  enter_key(tab, "Toilet", "t")
  expect tab.is_visible(what_a_key_is)
  expect tab.value("Key for Toilet") == "to" and keys_shown(tab) == clinic_keys
}

test "choices follow a part that's renamed, even by way of another's name" {
  tab = open_tab("/")
  enter_key(tab, "Hall", "xx")
  for name in ["", "Stairs", "Stairs hall"] { tab.type("Name of part 8", name) }

  expect tab.value("Texture for Stairs hall") == "smooth"
    and tab.value("Key for Stairs hall") == "xx"
  expect tab.value("Texture for Stairs") == "rows"
}

test "a dropped part keeps its texture when its twin is renamed" {
  tab = open_tab("/")
  tab.type("Texture for Exam room", "Grid")
  tab.click("Keep part 6")
  tab.type("Name of part 5", "Office")
  tab.click("Keep part 6")
  expect tab.value("Texture for Exam room") == "grid"
}

test "a name that's cleared and typed again has its texture back" {
  tab = open_tab("/")
  open_sample(tab, "Mill Park")
  tab.type("Texture for Pond", "Grid")
  tab.type("Name of part 3", "")
  tab.focus("Title")
  tab.type("Name of part 3", "Pond")
  expect tab.value("Texture for Pond") == "grid"
}

test "a part that's kept again doesn't take back a key that has gone to another" {
  tab = open_tab("/")
  enter_key(tab, "Toilet", "zz")
  tab.click("Keep part 4")
  enter_key(tab, "Hall", "zz")
  tab.click("Keep part 4")
  expect tab.value("Key for Hall") == "zz" and tab.value("Key for Toilet") == "to"
}

test "a name on a room and on a landmark shows both, in its card and in the legend" {
  tab = open_tab("/")
  open_sample(tab, "Mill Park")
  tab.type("Name of part 8", "Pond")
  card = "li:has([aria-label='Key for Pond'])"
  expect tab.count(css("{card} svg")) == 2 and tab.texts(css("{card} .hint")) == ["A ring"]
  tab.type("Texture for Pond", "Grid")
  tab.click("Legend")
  expect tab.count(css(".preview .caption", text: "Pond")) == 1

  // Five boxes have four sides each, a ring has twenty, and the bus stop's triangle has three.
  expect strokes_shown(tab, 10).size == 5 * 4 + 20 + 3
}

test "either kind of key can be typed for any name, and is kept until it's cleared" {
  set_time_limit(120s)
  tab = open_shapes([numbered_rooms])
  expect tab.texts(css(".reading")) == ["101", "12", "gy"] and messages(tab) == []
  expect legend_shown(tab) == "12|Room 12|101|101|gy|Gym"
  enter_key(tab, "Gym", "5")
  enter_key(tab, "Room 12", "ro")
  chosen = "5|Gym|101|101|ro|Room 12"
  expect legend_shown(tab) == chosen and tab.texts(css(".part-key")) == ["101", "ro", "5"]
  tab.reload()
  expect legend_shown(tab) == chosen

  working_copy = download(tab, "Working copy, to open later")
  elsewhere = open_tab("/", browser: "another")
  drop_file(elsewhere, working_copy.body)
  expect legend_shown(elsewhere) == chosen

  enter_key(tab, "Room 12", "")
  expect legend_shown(tab) == "5|Gym|12|Room 12|101|101"
}

test "a key of neither kind is refused whole, and so is another name's number" {
  tab = open_shapes([numbered_rooms])
  enter_key(tab, "Gym", "5")
  enter_key(tab, "Gym", each("1a", "3.2", "1234", "gym"))
  expect tab.is_visible(what_a_key_is) and tab.value("Key for Gym") == "5"
  enter_key(tab, "Gym", "12")
  expect tab.is_visible("“12” is the key for Room 12.") and keys_shown(tab) == "101 12 5"
  enter_key(tab, "Gym", " 012 ")
  expect keys_shown(tab) == "012 101 12"
}

test "a room's key follows its number when it's renamed, and one Undo brings both back" {
  tab = open_shapes([numbered_rooms])
  for name in ["Room 1", "Room 14"] { tab.type("Name of part 2", name) }

  expect keys_shown(tab) == "101 14 gy"
  tab.click("Undo")
  expect tab.value("Name of part 2") == "Room 12" and keys_shown(tab) == "101 12 gy"
}

test "a number that has to go in the next room is warned of, until a key that fits is typed" {
  tab = open_shapes([hemmed_in_room])
  expect tab.texts(css("ol li strong")) == ["Key in another room"]
  expect messages(tab) == ["Room 102 has its key in Hall."]
  expect tab.texts(css("ol li .hint")) == ["Try larger paper, or a shorter key."]
  expect ringed(tab) is some((x, y)) and 110 < x < 150 and 75 < y < 95

  enter_key(tab, "Room 102", "ro")
  expect keys_shown(tab) == "101 103 gy hl ro" and messages(tab) == []
  expect tab.attribute(css(".reading", text: "ro"), "x") == "1490"
  expect tab.count(css(".preview .ink path[stroke-width='7']")) == 0
}

// The page saved this before a key could be a number.
const older_copy = `{"title":"Test","parts":[`
  + `{"corners":[{"x":0,"y":0},{"x":33205,"y":0},{"x":33205,"y":46332},{"x":0,"y":46332}],`
  + `"is_closed":true,"name":"101","role":"area","is_kept":true,"reach":0},`
  + `{"corners":[{"x":33205,"y":0},{"x":66409,"y":0},{"x":66409,"y":46332},{"x":33205,"y":46332}],`
  + `"is_closed":true,"name":"Room 12","role":"area","is_kept":true,"reach":0},`
  + `{"corners":[{"x":66409,"y":0},{"x":100000,"y":0},{"x":100000,"y":46332},{"x":66409,"y":46332}],`
  + `"is_closed":true,"name":"Gym","role":"area","is_kept":true,"reach":0}],`
  + `"paper":"a4","is_landscape":true,"scale":100,"finger_spacing":4,"has_captions":true,`
  + `"textures":{},"keys":{"101":"zz"}}`

test "an older working copy opens with the keys that were chosen in it" {
  set_time_limit(120s)
  tab = open_tab("/")
  if each(true, false) {
    drop_file(tab, older_copy)
  } else {
    tab.store(:local, "drawing", older_copy)
  }

  expect tab.texts(css(".reading")) == ["zz", "12", "gy"]
}
