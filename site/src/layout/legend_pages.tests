import ../rules/braille
import ../rules/drawing { Drawing, Paper }
import ../rules/patterns

fn rows_named(names: [Text]) -> List<Row> {
  List.filled_by(names.size, i => Row {
    label: "{i}",
    key: legend.readable_keys[i],
    name: names[i],
    swatch: :area(:rows),
  })
}

fn words_on(page: Page) -> List<Text> {
  page.raised.words.map(word => patterns.to_unicode(word.cells))
}

const a4 = Rect { left: 0, top: 0, right: 2970, bottom: 2100 }

test "a legend has a heading, and then each key with its name" {
  [page] = lay_out(a4, "", rows_named(["Hall", "Lift"])) else panic("not one page")
  expect words_on(page) == ["⠅⠑⠽", "⠁⠅", "⠓⠁⠇⠇", "⠁⠍", "⠇⠊⠋⠞"]
  expect page.captions.map(it => it.text) == ["Key", "ak", "Hall", "am", "Lift"]
}

test "a tenth row starts a second page, and no rows need no page" {
  expect lay_out(a4, "", rows_named(List.filled(9, "Hall"))).size == 1
  expect lay_out(a4, "", rows_named(List.filled(10, "Hall"))).size == 2
  expect lay_out(a4, "", []).is_empty()
}

test "each key is written once, however long the names are" (
  lengths: List<u8>,
  title: u8,
  paper: Paper,
  is_landscape: Bool,
) {
  rows =
    rows_named(lengths[..min(lengths.size, 12)].map(length => "room ".repeat(Int(length) % 40)))
  size = Drawing { title: "", parts: [], paper, is_landscape }.page()
  words = lay_out(size, "plan ".repeat(Int(title) % 40), rows).flat_map(page => page.raised.words)
  expect words.filter(it => it.at.x == key_left).map(it => it.cells)
    == rows.map(row => braille.translate(row.key))
}

test "a swatch of coarse dots has two rows of them, wherever it is" {
  dots = Swatch.area(:dots).strokes(Vec(130, F64(each(0..52)))).filter(it => it.from == it.to)
  expect Set.of(dots.map(dot => dot.from.y)).size == 2
}

test "each row's own swatch is drawn beside it" {
  var rows = rows_named(["Hall", "Way in"])
  rows[1].swatch = :route
  expected = Swatch.area(:rows).strokes(Vec(130, 260)) + Swatch.route.strokes(Vec(130, 450))
  expect lay_out(a4, "", rows)[0].raised.strokes == expected
}
