import test_tabs { BrowserTab, css, open_tab }
import ./steps { clinic_keys, keys_shown, messages, open_sample, strokes_shown }

with test_tabs

fn enter_key(tab: BrowserTab, name: Str, key: Str) {
  tab.type("Key for {name}", key)
  tab.press("enter")
}

test "the page works round one chosen texture, and reports a clash between two" {
  tab = open_tab("/")
  tab.type("Texture for Toilet", "Grid")
  expect messages(tab) == []
  tab.type("Texture for Reception", "Grid")
  expect messages(tab) == ["Toilet touches Reception, and both are grid."]
  tab.type("Texture for Toilet", "Auto")
  expect messages(tab) == []
}

test "a chosen key shows on the diagram and once in the legend, until it's cleared" {
  tab = open_tab("/")
  enter_key(tab, "Toilet", "WC")
  expect keys_shown(tab) == "er er hl re ro st tk wc wr ya"
  tab.click("Legend")
  expect tab.texts(css(".preview .caption")).join("|")
    == "Key: Eye clinic|er|Exam room|hl|Hall|"
      + "re|Reception|ro|Route|st|Stairs|tk|Training kitchen|wc|Toilet|wr|Waiting room|ya|You are here"
  tab.click("Diagram")
  enter_key(tab, "Toilet", "")
  expect keys_shown(tab) == clinic_keys
}

test "a key that's taken, unreadable or half typed is refused, with the reason" {
  tab = open_tab("/")
  enter_key(tab, "Toilet", "st")
  expect tab.is_visible("“st” is the key for Stairs.")
  enter_key(tab, "Toilet", "ab")
  expect tab.is_visible("“ab” is easy to misread in braille.")
  enter_key(tab, "Toilet", "t")
  expect tab.is_visible("A key is two letters, from a to z.")
  expect tab.value("Key for Toilet") == "to" and keys_shown(tab) == clinic_keys
}

test "choices follow a part that's renamed, even by way of another's name" {
  tab = open_tab("/")
  enter_key(tab, "Hall", "xx")
  for name in ["", "Stairs", "Stairs hall"] { tab.type("Name of part 8", name) }

  expect tab.value("Texture for Stairs hall") == "smooth"
    and tab.value("Key for Stairs hall") == "xx"
  expect tab.value("Texture for Stairs") == "rows"
}

test "a dropped part keeps its texture when its twin is renamed" {
  tab = open_tab("/")
  tab.type("Texture for Exam room", "Grid")
  tab.click("Keep part 6")
  tab.type("Name of part 5", "Office")
  tab.click("Keep part 6")
  expect tab.value("Texture for Exam room") == "grid"
}

test "a name that's cleared and typed again has its texture back" {
  tab = open_tab("/")
  open_sample(tab, "Mill Park")
  tab.type("Texture for Pond", "Grid")
  tab.type("Name of part 3", "")
  tab.focus("Title")
  tab.type("Name of part 3", "Pond")
  expect tab.value("Texture for Pond") == "grid"
}

test "a part that's kept again doesn't take back a key that has gone to another" {
  tab = open_tab("/")
  enter_key(tab, "Toilet", "zz")
  tab.click("Keep part 4")
  enter_key(tab, "Hall", "zz")
  tab.click("Keep part 4")
  expect tab.value("Key for Hall") == "zz" and tab.value("Key for Toilet") == "to"
}

test "a name on a room and on a landmark shows both, in its card and in the legend" {
  tab = open_tab("/")
  open_sample(tab, "Mill Park")
  tab.type("Name of part 8", "Pond")
  card = "li:has([aria-label='Key for Pond'])"
  expect tab.count(css("{card} svg")) == 2 and tab.texts(css("{card} .hint")) == ["A ring"]
  tab.type("Texture for Pond", "Grid")
  tab.click("Legend")
  expect tab.count(css(".preview .caption", text: "Pond")) == 1

  // Five boxes have four sides each, a ring has twenty, and the bus stop's triangle has three.
  expect strokes_shown(tab, 10).size == 5 * 4 + 20 + 3
}
