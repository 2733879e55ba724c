// What the page tests share.
import test_tabs { BrowserTab, css }

// The keys that are on the diagram, in alphabetical order.
pub fn keys_shown(tab: BrowserTab) -> Text { tab.texts(css(".reading")).sorted().join(" ") }

pub const clinic_keys = "er er hl re ro st tk to wr ya"

pub fn open_sample(tab: BrowserTab, title: Str) {
  tab.click("Samples")
  tab.click("Open {title}")
}
