import test_tabs { css, open_tab }

with test_tabs

test "the page opens on the clinic, with a key on each named part" {
  tab = open_tab("/")
  expect tab.texts(css(".reading")).sorted()
    == ["er", "er", "hl", "re", "ro", "st", "tk", "to", "wr", "ya"]
}
