import test_tabs { BrowserTab, css, open_tab }
import ./steps {
  clinic_keys, download, drop_file, keys_shown, messages, open_sample, paste, saved, strokes_shown,
}

with test_tabs

test "the example makes a clean diagram, on the paper that was in use" {
  tab = open_tab("/")
  tab.type("Paper", "US Letter")
  tab.click("Paste shapes")
  tab.click("Show an example")
  tab.click("Use these shapes")
  expect keys_shown(tab) == "cl co en yd" and messages(tab) == []
  expect tab.value("Paper") == "letter"
}

test "a pasted corridor shows the grid that its card names" {
  tab = open_tab("/")
  rooms = ["0 0 60 120 Office", "60 0 62 120 Kitchen", "122 0 9 120 Corridor", "131 0 128 120 Gym"]
  paste(tab, rooms.map(room => "area rect {room}").join("\n"))
  expect tab.texts(css("[aria-label='Texture for Corridor'] option"))[0] == "Auto: grid"

  // The corridor is from 141 to 150 mm across the sheet, and has 20 crosses down it.
  marks = strokes_shown(tab, 5).filter(it => 1410 < it[0] < 1500)
  expect marks.count(it => it[1] == it[3]) == 20 and marks.count(it => it[0] == it[2]) == 20
  expect tab.is_visible("No crowding and no clashes")
}

test "pasted SVG is ready to pick from, and the page says what it left out" {
  tab = open_tab("/")
  paste(tab, `<svg><rect id="Gym" width="9" height="9"/><image href="a.png"/></svg>`)
  expect tab.is_visible("0 of 1 kept")
  expect tab.is_visible("Left out 1 thing that couldn't be read as simple shapes.")
  tab.click("Keep all")
  expect keys_shown(tab) == "gy"
}

test "a rounded room gets square corners, and millimetres and an inner svg are left out" {
  set_time_limit(120s)
  tab = open_tab("/")
  paste(
    tab,
    `<svg><rect id="Hall" width="130" height="120" rx="20"/>`
      + `<rect x="130" width="50mm" height="120"/><svg><circle r="9"/></svg></svg>`,
  )
  expect tab.is_visible("Left out 2 things that couldn't be read as simple shapes.")
  expect tab.is_visible("0 of 1 kept") and tab.value("Name of part 1") == "Hall"
  expect saved(tab).parts[0].corners.map(it => (it.x, it.y))
    == [(0, 0), (100_000, 0), (100_000, 92_308), (0, 92_308)]
}

test "an aria-label and a group's title name their rooms, and writing that CSS moves doesn't" {
  set_time_limit(120s)
  tab = open_tab("/")
  paste(tab, """
    <svg><rect width="130" height="120" id="Left_room" aria-label="Office"/>
    <g><rect x="130" width="129" height="120" data-name="Rectangle 13"/><title>Gym</title></g>
    <g transform="translate(130)"><text x="30" y="50" style="translate: 5px">Store</text></g></svg>
    """)
  expect tab.is_visible("Left out 1 thing that couldn't be read as simple shapes.")
  expect saved(tab).parts.map(it => it.name) == ["Office", "Gym"]
}

test "what an SVG hides isn't offered, and isn't said to be left out" {
  tab = open_tab("/")
  paste(
    tab,
    `<svg><style>.old { display: none }</style><rect id="Gym" width="9" height="9"/>`
      + `<circle class="old" r="3"/><image visibility="hidden" href="a.png"/></svg>`,
  )
  expect tab.is_visible("0 of 1 kept") and not tab.screen().contains("Left out")
}

test "an editor's plan gets the numbers that it shows, less the room that CSS moves" {
  tab = open_tab("/")
  paste(tab, """
    <svg><style>.b \{ transform: translate(200px, 0) \}</style>
    <rect data-name="Rectangle 12" width="130" height="120"/>
    <rect data-name="Rectangle 13" x="130" width="129" height="120"/>
    <text y="50"><tspan x="30">1</tspan>01<tspan x="160">102</tspan></text>
    <rect id="Toilet" class="b" x="10" y="70" width="40" height="40"/></svg>
    """)
  expect tab.is_visible("Left out 1 thing that couldn't be read as simple shapes.")
  tab.click("Keep all")
  expect tab.value("Name of part 1") == "101" and tab.value("Name of part 2") == "102"
  expect keys_shown(tab) == "101 102" and tab.is_visible("No crowding and no clashes")
}

test "a courtyard is smooth and has no key, and the building covers it if it's dropped" {
  set_time_limit(120s)
  tab = open_tab("/")
  paste(
    tab,
    `<svg><path d="M0 0H259V120H0Z M80 30H180V90H80Z"><title>Building</title></path></svg>`,
  )
  tab.click("Keep all")
  expect tab.value("Name of part 1") == "Building" and tab.value("Name of part 2") == ""
  expect keys_shown(tab) == "bu" and messages(tab) == ["Area 2 isn't in the legend."]
  expect dots_in_courtyard(tab) == 0
  tab.click("Keep part 2")
  expect dots_in_courtyard(tab) > 100 and messages(tab) == []
}

// It's from 99 to 199 mm across the sheet, and from about 77 to 137 mm down it.
fn dots_in_courtyard(tab: BrowserTab) -> Int {
  strokes_shown(tab, 20).count(it => 990 < it[0] < 1990 and 770 < it[1] < 1360)
}

test "a mistake changes nothing, and what was typed is still there later" {
  tab = open_tab("/")
  paste(tab, "\nrect 1 2")
  expect tab.is_visible("Line 2 should look like “rect 0 0 40 30 Kitchen”.")
  tab.click("Cancel")
  expect keys_shown(tab) == clinic_keys and tab.is_disabled("Undo")
  tab.click("Paste shapes")
  expect tab.value("Shapes") == "\nrect 1 2"
}

test "a mistyped point leaves the open drawing as it was" {
  tab = open_tab("/")
  paste(tab, "route line 0,0 100,0 100 60 Route")
  expect tab.is_visible("Line 1 should look like “line 0,0 40,0 40,30 Fence”.")
  expect keys_shown(tab) == clinic_keys
}

test "a working copy brings everything back" {
  tab = open_tab("/")
  tab.type("Finger spacing", "7")
  working_copy = download(tab, "Working copy, to open later")
  open_sample(tab, "New flat")
  tab.type("Finger spacing", "3")
  drop_file(tab, working_copy.body)
  expect keys_shown(tab) == clinic_keys
  expect tab.value("Finger spacing") == "7" and tab.value("Texture for Hall") == "smooth"
}

test "a photo is refused" {
  tab = open_tab("/")
  drop_file(tab, [0xff, 0xd8, 0xff])
  expect tab.is_visible("That file isn't SVG or text. A photo or a PDF has to be traced first.")
}

type Source = sample | shapes | file

test "however a drawing is opened, work is only saved over once that's agreed" {
  set_time_limit(120s)
  tab = open_tab("/")
  tab.click("Drop all")
  work = tab.stored(:local, "drawing")
  match each(Source.sample, Source.shapes, Source.file) {
    :sample => open_sample(tab, "New flat")
    :shapes => paste(tab, "rect 0 0 5 5")
    :file => drop_file(tab, "rect 0 0 5 5")
  }

  expect tab.stored(:local, "drawing") == work
  answer = each("Keep this one", "Replace")
  tab.click(answer)
  expect (tab.stored(:local, "drawing") == work) == (answer == "Keep this one")
}
