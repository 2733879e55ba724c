import test_tabs { BrowserTab, TestFile, css, open_tab }
import ./steps { strokes_shown }

with test_tabs

fn download(tab: BrowserTab, choice: Str) -> TestFile {
  tab.click("Download")
  tab.click(choice)
  tab.downloads().last() else panic("nothing was downloaded")
}

test "the PDF has both pages on A4, with the strokes that are on the screen" {
  tab = open_tab("/")
  file = download(tab, "PDF of the diagram and legend")
  text = file.text()
  expect file.name == "Eye clinic.pdf" and text.contains("/Kids [4 0 R 6 0 R] /Count 2")
  expect text.contains("[0 0 841.89 595.28]")
    and text.contains("0.2834646 0 0 -0.2834646 0 595.28 cm")
  dots = strokes_shown(tab, 15).map(it => "{it[0]} {it[1]} m {it[2]}.1 {it[3]} l S\n")
  expect text.contains("\n15 w\n" + dots.join(""))

  offsets = text.lines().filter_map(line => line.strip_suffix(" 00000 n ")?.to_int())
  expect offsets.size == 7
  for index, offset in offsets { expect file.body[offset..].starts_with("{index + 1} 0 obj") }
}

test "an SVG has its size in millimetres, and escapes its captions or leaves them out" {
  tab = open_tab("/")
  tab.type("Name of part 1", "A <b> & c")
  expect download(tab, "SVG of the diagram").text().contains("width='297.0mm' height='210.0mm'")
  expect download(tab, "SVG of legend page 1").text().contains(">A &lt;b&gt; &amp; c</text>")
  tab.click("Captions in print")
  expect not download(tab, "SVG of legend page 1").text().contains("</text>")
}

test "on paper there are only the sheets, at their true size" {
  set_time_limit(120s)
  tab = open_tab("/")
  expect not tab.is_visible(css(".printout")) and tab.is_visible("Print")
  tab.set_printing(true)
  expect not tab.is_visible("Print")

  // At 96 pixels to the inch, A4 is 1122.5 by 793.7.
  boxes = tab.bounding_boxes(css(".printout svg"))
  expect boxes.size == 2
    and boxes.all(it => (it.width - 1122.5).abs() < 0.1 and (it.height - 793.7).abs() < 0.1)
}

test "printing asks first only if there are warnings, and needs something to print" {
  tab = open_tab("/")
  tab.click("Print")
  expect not tab.is_visible("Print anyway")
  tab.click("Keep part 19")
  tab.click("Print")
  expect tab.is_visible("Print with 2 warnings?")
  tab.click("Print anyway")
  tab.click("Drop all")
  expect tab.is_disabled("Print") and tab.is_disabled("Download")
}
