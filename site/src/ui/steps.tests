// What the page tests share.
import json
import test_tabs { BrowserTab, css }
import ../geometry/plane { Vec }
import ../layout/fixtures { drawing_of, in_rooms }
import ../rules/drawing { Drawing }

// The keys that are on the diagram, in alphabetical order.
pub fn keys_shown(tab: BrowserTab) -> Text { tab.texts(css(".reading")).sorted().join(" ") }

pub const clinic_keys = "er er hl re ro st tk to wr ya"

pub fn open_sample(tab: BrowserTab, title: Str) {
  tab.click("Samples")
  tab.click("Open {title}")
}

pub fn messages(tab: BrowserTab) -> List<Text> { tab.texts(css(".message")) }

// The strokes of one width that are on the screen, each as four whole numbers.
pub fn strokes_shown(tab: BrowserTab, width: Int) -> List<List<Int>> {
  path = tab.attribute(css(".preview .ink path[stroke-width='{width}']"), "d") else panic("no path")
  path.replace("L", " ")
    .split('M')
    .list()[1..]
    .map(line => line.words().list().filter_map(it => it.cut('.').0.to_int()))
}

pub fn load(tab: BrowserTab, source: Drawing) { tab.store(:local, "drawing", json.encode(source)) }

pub fn load_shapes(tab: BrowserTab, lines: [Str]) { load(tab, drawing_of(lines)) }

// Where the only warning is ringed, in the units of the fixtures' rooms.
pub fn ringed(tab: BrowserTab) -> (Int, Int)? {
  x = try tab.attribute(css(".ring"), "cx")?.to_float()
  in_rooms(Vec(x, try tab.attribute(css(".ring"), "cy")?.to_float()))
}

// The ends of the lines of the wall between those rooms, from the top, in tenths of their units.
pub fn wall_ends(tab: BrowserTab) -> List<Int> {
  lines = strokes_shown(tab, 10).filter(it => it[0] == 1490 and it[2] == 1490)
  Set.of(lines.flat_map(it => [it[1] - 515, it[3] - 515])).keys().sorted()
}
