// What the page tests share.
import json
import test_tabs { BrowserTab, TestFile, css, open_tab, wait }
import ../geometry/plane { Vec }
import ../layout/fixtures { drawing_of, in_rooms, on_sheet }
import ../rules/drawing { Drawing }

// The keys that are on the diagram, in alphabetical order.
pub fn keys_shown(tab: BrowserTab) -> Text { tab.texts(css(".reading")).sorted().join(" ") }

// The keys and names on the printed legend, under its heading.
pub fn legend_shown(tab: BrowserTab) -> Text {
  tab.click("Legend")
  captions = tab.texts(css(".preview .caption"))
  tab.click("Diagram")
  captions[1..].join("|")
}

pub const clinic_keys = "er er hl re ro st tk to wr ya"

pub fn open_sample(tab: BrowserTab, title: Str) {
  tab.click("Samples")
  tab.click("Open {title}")
}

pub fn paste(tab: BrowserTab, text: Str) {
  tab.click("Paste shapes")
  tab.type("Shapes", text)
  tab.click("Use these shapes")
}

pub fn drop_file(tab: BrowserTab, contents: [u8]) {
  tab.click("Paste shapes")
  tab.add_file("plan", "text/plain", contents)
  tab.drop_files(css(".drop-zone"), ["plan"])
}

pub fn download(tab: BrowserTab, choice: Str) -> TestFile {
  count = tab.downloads().size
  tab.click("Download")
  tab.click(choice)
  tab.downloads().get(count) else panic("nothing was downloaded")
}

pub fn messages(tab: BrowserTab) -> List<Text> { tab.texts(css(".message")) }

// A fraction is dropped, since a dot is written with a tenth of a unit of length.
pub fn numbers_in(text: Str) -> List<Int> {
  text.replace("L", " ").words().list().filter_map(it => it.cut('.').0.to_int())
}

// Each stroke is four whole numbers.
pub fn strokes_in_path(path: Str) -> List<List<Int>> { path.split('M').list()[1..].map(numbers_in) }

// The strokes of one width that are on the screen.
pub fn strokes_shown(tab: BrowserTab, width: Int) -> List<List<Int>> {
  path = tab.attribute(css(".preview .ink path[stroke-width='{width}']"), "d") else panic("no path")
  strokes_in_path(path)
}

pub fn load(tab: BrowserTab, source: Drawing) { tab.store(:local, "drawing", json.encode(source)) }

pub fn load_shapes(tab: BrowserTab, lines: [Str]) { load(tab, drawing_of(lines)) }

pub fn open_shapes(lines: [Str]) -> BrowserTab {
  tab = open_tab("/")
  load_shapes(tab, lines)
  tab
}

// Where the only warning is ringed, in the units of the fixtures' rooms.
pub fn ringed(tab: BrowserTab) -> (Int, Int)? {
  x = try tab.attribute(css(".ring"), "cx")?.to_float()
  in_rooms(Vec(x, try tab.attribute(css(".ring"), "cy")?.to_float()))
}

// The ends of the lines of the wall between those rooms, from the top, in tenths of their units.
pub fn wall_ends(tab: BrowserTab) -> List<Int> {
  lines = strokes_shown(tab, 10).filter(it => it[0] == 1490 and it[2] == 1490)
  Set.of(lines.flat_map(it => [it[1] - 515, it[3] - 515])).keys().sorted()
}

pub fn point_on_sheet(tab: BrowserTab, x: F64, y: F64) {
  at = on_sheet(x, y)
  tab.point_at(css(".sheet"), at.x * pixels(tab), at.y * pixels(tab))
}

// How many pixels a unit of the sheet takes.
pub fn pixels(tab: BrowserTab) -> F64 { tab.bounding_box(css(".sheet")).width / 2970.0 }

pub fn click_on_sheet(tab: BrowserTab, x: F64, y: F64) {
  point_on_sheet(tab, x, y)
  tab.pointer_down()
  tab.pointer_up()

  // The next click would otherwise make a double one, which zooms.
  wait(1s)
}

pub fn touch_sheet(tab: BrowserTab, x: F64, y: F64, finger: Int = 1) {
  at = on_sheet(x, y) * pixels(tab)
  tab.finger_down(css(".sheet"), at.x, at.y, finger: finger)
}

pub fn saved(tab: BrowserTab) -> Drawing {
  json.try_decode<Drawing>(tab.stored(:local, "drawing") else "") else panic("nothing is saved")
}

// A saved part's corners, in the units of the fixtures' rooms.
pub fn corners_of(tab: BrowserTab, part: Int) -> List<(Int, Int)> {
  saved(tab).parts[part].points().map(it => in_rooms(on_sheet(it.x * 0.00259, it.y * 0.00259)))
}
