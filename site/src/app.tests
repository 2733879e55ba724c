import test_tabs { css, open_tab }
import ./ui/steps { clinic_keys, download, keys_shown, legend_shown, messages, open_sample, paste }

with test_tabs

test "the page opens on the clinic, with a key on each named part" {
  tab = open_tab("/")
  expect keys_shown(tab) == clinic_keys
  expect tab.is_visible("18 of 41 kept") and tab.is_disabled("Undo")
}

test "the example in README.md gives the keys, the warning and the legend that it says" {
  set_time_limit(120s)
  tab = open_tab("/")
  paste(tab, """
    area rect 0 0 130 80 Room 101
    area rect 130 0 129 80 Kitchen
    area rect 0 80 259 50 Hall
    doorway line 55,80 75,80
    landmark circle 30 105 3 You are here
    route line 30,105 195,105 195,55 Way
    rect 20 20 30 15 Desk
    """)
  expect tab.is_visible("6 of 7 kept") and not tab.is_checked("Keep part 7")
  expect keys_shown(tab) == "101 hl ki wa ya"
  expect tab.texts(css("ol li strong")) == ["Route blocked"]
  expect messages(tab) == ["Way crosses a wall with no doorway."]
  tab.click("Add a doorway")
  tab.type("Title", "Day centre")
  expect tab.is_visible("No crowding and no clashes") and keys_shown(tab) == "101 hl ki wa ya"

  expect legend_shown(tab) == "101|Room 101|hl|Hall|ki|Kitchen|wa|Way|ya|You are here"
  cards = "[aria-label='Keys and textures']"
  expect tab.texts(css("{cards} option:first-child, {cards} .hint"))
    == ["Auto: coarse dots", "Auto: grid", "Auto: level lines", "A dashed line", "A ring"]

  tab.click("Print")
  expect not tab.is_visible("Print anyway")
    and tab.count(css(".printout.on-a4.landscape .leaf")) == 2
  expect download(tab, "PDF of the diagram and legend").text().contains("/Count 2")
}

test "a part is picked, named and dropped in the drawing" {
  tab = open_tab("/")
  open_sample(tab, "New flat")
  expect keys_shown(tab) == "" and tab.is_visible("0 of 21 kept")
  tab.click(css("#shape-1"))
  expect keys_shown(tab) == "ki" and tab.is_focused("Name of part 2")
  tab.type("Name of part 2", "Music room")
  expect keys_shown(tab) == "mr" and tab.texts(css(".selected .part-key")) == ["mr"]
  tab.click(css("#shape-1"))
  expect keys_shown(tab) == "" and not tab.is_checked("Keep part 2")
}

test "naming a part keeps it, and the typing is undone in one step" {
  tab = open_tab("/")
  tab.click("Drop all")
  tab.type("Name of part 1", "Lo")
  tab.type("Name of part 1", "Lounge")
  expect keys_shown(tab) == "lo"
  tab.click("Undo")
  expect keys_shown(tab) == "" and tab.value("Name of part 1") == "Waiting room"
  tab.press("ctrl+z")
  expect keys_shown(tab) == clinic_keys
  tab.click("Redo")
  tab.click("Redo")
  expect keys_shown(tab) == "lo"
}

test "opening a sample can be undone, and work outlasts a reload" {
  tab = open_tab("/")
  tab.type("Name of part 1", "Lounge")
  open_sample(tab, "Mill Park")
  tab.click("Replace")
  tab.click("Undo")
  tab.reload()
  expect tab.value("Name of part 1") == "Lounge"
}

test "Undo can't erase what another tab has done" {
  (first, second) = (open_tab("/"), open_tab("/"))
  first.type("Name of part 1", "Lounge")
  second.type("Name of part 2", "Office")
  expect first.value("Name of part 2") == "Office" and second.value("Name of part 1") == "Lounge"
  expect first.is_disabled("Undo") and second.is_enabled("Undo")
}

test "damaged storage gives the first drawing again" {
  tab = open_tab("/")
  tab.store(:local, "drawing", `{"title":"x","parts":[],"scale":0}`)
  tab.reload()
  expect keys_shown(tab) == clinic_keys
}

test "work goes on when the browser's storage is full" {
  tab = open_tab("/")
  tab.set_storage_full(true)
  tab.click("Drop all")
  expect keys_shown(tab) == ""
}

test "the page survives random use" {
  set_time_limit(300s)
  open_tab("/").run_random_steps(80)
}

test "the page fits a phone" {
  set_time_limit(120s)
  tab = open_tab("/")
  tab.resize(360, 740)
  tab.click("Keep all")
  expect not tab.overflows_horizontally(css("html"))
}

test "a slip in the Samples menu doesn't cost the work that's open" {
  tab = open_tab("/")
  tab.type("Name of part 1", "Lounge")
  open_sample(tab, "Mill Park")
  tab.reload()
  expect tab.value("Name of part 1") == "Lounge"
}

test "each dialog's heading is clear of the words under it" {
  set_time_limit(120s)
  tab = open_tab("/")
  tab.click("Keep part 19")
  for button in each("Print", "Paste shapes", "Samples|Open New flat").split('|') {
    tab.click(button)
  }

  heading = tab.bounding_box(css("dialog h2"))
  expect heading.y + heading.height <= tab.bounding_boxes(css("dialog p"))[0].y
}
