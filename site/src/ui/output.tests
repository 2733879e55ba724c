import test_tabs { css, open_tab }
import ../layout/fixtures { drawing_of, numbered_rooms }
import ../layout/plan { Plan }
import ../samples/samples { Sample }
import ./steps { download, load, numbers_in, strokes_in_path, strokes_shown }

with test_tabs

test "the PDF has both pages on A4, with the strokes that are on the screen" {
  tab = open_tab("/")
  file = download(tab, "PDF of the diagram and legend")
  text = file.text()
  expect file.name == "Eye clinic.pdf" and text.contains("/Kids [4 0 R 6 0 R] /Count 2")
  expect text.contains("[0 0 841.89 595.28]")
    and text.contains("0.2834646 0 0 -0.2834646 0 595.28 cm")
  dots = strokes_shown(tab, 15).map(it => "{it[0]} {it[1]} m {it[2]}.1 {it[3]} l S\n")
  expect text.contains("\n15 w\n" + dots.join(""))

  offsets = text.lines().filter_map(line => line.strip_suffix(" 00000 n ")?.to_int())
  expect offsets.size == 7
  for index, offset in offsets { expect file.body[offset..].starts_with("{index + 1} 0 obj") }
}

// All that should be raised, as each stroke's width and ends, in order of size.
fn strokes_of(sheets: [Page]) -> List<List<Int>> {
  lines = sheets.flat_map(it => it.raised.strokes)
  dots = sheets.flat_map(it => it.raised.words).flat_map(word => word.dots())
  strokes: List<List<Int>> = lines.map(it => [it.width, it.from.x, it.from.y, it.to.x, it.to.y])
  (strokes + dots.map(it => [15, it.x, it.y, it.x, it.y])).sorted()
}

fn with_width(width: Int, strokes: [List<Int>]) -> List<List<Int>> {
  strokes.map(it => [width] + it)
}

fn strokes_in_svg(text: Str) -> List<List<Int>> {
  paths = text.split_text("<path ").list()[1..].map(it => it.split('\'').list())
  paths.flat_map(it => with_width(numbers_in(it[1])[0], strokes_in_path(it[3]))).sorted()
}

fn strokes_in_pdf(text: Str) -> List<List<Int>> {
  var strokes = List<List<Int>>(), width = ""
  for line in text.lines() {
    if line.ends_with(" w") { width = line }
    if line.ends_with(" l S") { strokes.push(numbers_in("{width} {line}")) }
  }

  strokes.sorted()
}

test "the files and the printout have each line and dot of the plan, and nothing else" {
  source = each(Sample.clinic.open(), drawing_of([numbered_rooms]))
  sheets = Plan(source)
  tab = open_tab("/")
  load(tab, source)
  both = strokes_of([sheets.diagram] + sheets.legend)
  expect strokes_in_pdf(download(tab, "PDF of the diagram and legend").text()) == both
  expect strokes_in_svg(download(tab, "SVG of the diagram").text()) == strokes_of([sheets.diagram])
  expect strokes_in_svg(download(tab, "SVG of legend page 1").text()) == strokes_of(sheets.legend)
  expect with_width(15, strokes_shown(tab, 15)).sorted()
    == strokes_of([sheets.diagram]).filter(it => it[0] == 15)

  for index, sheet in [sheets.diagram] + sheets.legend {
    var printed = List<List<Int>>()
    for width in Set.of(both.map(it => it[0])) {
      path = css(".leaf:nth-child({index + 1}) path[stroke-width='{width}']")
      printed.append(with_width(width, strokes_in_path(tab.attribute(path, "d") else "")))
    }

    expect printed.sorted() == strokes_of([sheet])
  }
}

test "an SVG has its size in millimetres, and escapes its captions or leaves them out" {
  tab = open_tab("/")
  tab.type("Name of part 1", "A <b> & c")
  expect download(tab, "SVG of the diagram").text().contains("width='297.0mm' height='210.0mm'")
  expect download(tab, "SVG of legend page 1").text().contains(">A &lt;b&gt; &amp; c</text>")
  tab.click("Captions in print")
  expect not download(tab, "SVG of legend page 1").text().contains("</text>")
}

test "on paper there are only the sheets, at their true size" {
  set_time_limit(120s)
  tab = open_tab("/")
  expect not tab.is_visible(css(".printout")) and tab.is_visible("Print")
  tab.set_printing(true)
  expect not tab.is_visible("Print")

  // At 96 pixels to the inch, A4 is 1122.5 by 793.7.
  boxes = tab.bounding_boxes(css(".printout svg"))
  expect boxes.size == 2
    and boxes.all(it => (it.width - 1122.5).abs() < 0.1 and (it.height - 793.7).abs() < 0.1)
}

test "printing asks first only if there are warnings, and needs something to print" {
  tab = open_tab("/")
  tab.click("Print")
  expect not tab.is_visible("Print anyway")
  tab.click("Keep part 19")
  tab.click("Print")
  expect tab.is_visible("Print with 2 warnings?")
  tab.click("Print anyway")
  tab.click("Drop all")
  expect tab.is_disabled("Print")
  tab.click("Download")
  expect tab.is_visible("Working copy, to open later")
  expect not tab.is_visible("PDF of the diagram and legend")
  expect not tab.is_visible("SVG of the diagram")
}
