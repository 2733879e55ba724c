// What the page tests share.
import test_tabs { BrowserTab, css }

// The keys that are on the diagram, in alphabetical order.
pub fn keys_shown(tab: BrowserTab) -> Text { tab.texts(css(".reading")).sorted().join(" ") }

pub const clinic_keys = "er er hl re ro st tk to wr ya"

pub fn open_sample(tab: BrowserTab, title: Str) {
  tab.click("Samples")
  tab.click("Open {title}")
}

pub fn messages(tab: BrowserTab) -> List<Text> { tab.texts(css(".message")) }

// The strokes of one width that are on the screen, each as four whole numbers.
pub fn strokes_shown(tab: BrowserTab, width: Int) -> List<List<Int>> {
  path = tab.attribute(css(".preview .ink path[stroke-width='{width}']"), "d") else panic("no path")
  path.replace("L", " ")
    .split('M')
    .list()[1..]
    .map(line => line.words().list().filter_map(it => it.cut('.').0.to_int()))
}
