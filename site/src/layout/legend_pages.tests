import ../rules/braille
import ../rules/drawing { Drawing, Paper }
import ../rules/patterns

fn rows_named(names: [Text]) -> List<Row> {
  List.filled_by(names.size, i => Row {
    label: "{i}",
    key: legend.readable_keys[i],
    name: names[i],
    swatches: [:area(:rows)],
  })
}

fn words_on(page: Page) -> List<Text> {
  page.raised.words.map(word => patterns.to_unicode(word.cells))
}

const a4 = Rect { left: 0, top: 0, right: 2970, bottom: 2100 }

test "a legend has a heading, and then each key with its name" {
  [page] = lay_out(a4, "", rows_named(["Hall", "Lift"])) else panic("not one page")
  expect words_on(page) == ["⠅⠑⠽", "⠁⠅", "⠓⠁⠇⠇", "⠁⠍", "⠇⠊⠋⠞"]
  expect page.captions.map(it => it.text) == ["Key", "ak", "Hall", "am", "Lift"]
}

test "a tenth row starts a second page, and no rows need no page" {
  expect lay_out(a4, "", rows_named(List.filled(9, "Hall"))).size == 1
  expect lay_out(a4, "", rows_named(List.filled(10, "Hall"))).size == 2
  expect lay_out(a4, "", []).is_empty()
}

test "each key is written once, however long the names are" (
  lengths: List<u8>,
  title: u8,
  paper: Paper,
  is_landscape: Bool,
) {
  rows =
    rows_named(lengths[..min(lengths.size, 12)].map(length => "room ".repeat(Int(length) % 40)))
  size = Drawing { title: "", parts: [], paper, is_landscape }.page()
  words = lay_out(size, "plan ".repeat(Int(title) % 40), rows).flat_map(page => page.raised.words)
  expect words.filter(it => it.at.x == key_left).map(it => it.cells)
    == rows.map(row => braille.translate(row.key))
}

test "a swatch of coarse dots has two rows of them, wherever it is" {
  dots = Swatch.area(:dots).strokes(Vec(130, F64(each(0..52)))).filter(it => it.from == it.to)
  expect Set.of(dots.map(dot => dot.from.y)).size == 2
}

test "each row's own swatch is drawn beside it" {
  var rows = rows_named(["Hall", "Way in"])
  rows[1].swatches = [:route]
  expected = Swatch.area(:rows).strokes(Vec(130, 260)) + Swatch.route.strokes(Vec(130, 450))
  expect lay_out(a4, "", rows)[0].raised.strokes == expected
}

const every_kind: List<Swatch> = [:area(:grid), :wall, :route, :doorway, :landmark(:triangle)]

test "a row's swatches are whole, 4 mm apart and on its key's page, whatever the rows and paper" (
  sizes: List<(u8, u8)>,
  title: u8,
  paper: Paper,
  is_landscape: Bool,
) {
  set_time_limit(120s)
  few = sizes[..min(sizes.size, 8)]
  var rows = rows_named(few.map(it => "room ".repeat(Int(it.0) % 40)))
  for index, (_, kinds) in few {
    // Each bit of this says whether the row has one kind, and at least one is set.
    bits = Int(kinds) % ((1 << every_kind.size) - 1) + 1
    rows[index].swatches = List
      .filled_by(every_kind.size, kind => kind)
      .filter(kind => ((bits >> kind) & 1) == 1)
      .map(kind => every_kind[kind])
  }

  size = Drawing { title: "", parts: [], paper, is_landscape }.page()
  var next = 0
  for page in lay_out(size, "plan ".repeat(Int(title) % 40), rows) {
    keys = page.raised.words.filter(it => it.at.x == key_left)
    expect not keys.is_empty()

    // `reached` is how far down the page the ink has come.
    var rest = copy page.raised.strokes, reached = 0
    for key in keys {
      expect key.at.y > reached
      for index, swatch in rows[next].swatches {
        count = swatch.strokes(Vec(0, 0)).size
        drawn = copy rest[..count]
        rest.remove_range(0, count)
        top = drawn[0].from.y - swatch.strokes(Vec(0, 0))[0].from.y
        expect drawn == swatch.strokes(Vec(130, F64(top))) and top >= key.at.y - 10

        ink = plane.bounds_of(drawn.flat_map(it => [Vec.of(it.from), Vec.of(it.to)]))
          .grown(drawn[0].width / 2)
        expect ink.top - reached >= 40 and ink.bottom <= size.bottom - 130

        // A swatch that has no key beside it is nearer to its own row than to the next.
        if index > 0 { expect ink.top - reached < 65 }
        if index == 0 and next > 0 and rows[next - 1].swatches.size > 1 {
          expect ink.top - reached > 65
        }

        reached = ink.bottom
      }

      next += 1
    }

    expect rest.is_empty()
  }

  expect next == rows.size
}

test "a row with every kind of swatch goes whole to the next page, with its name in print by its key" {
  var rows = rows_named(List.filled(8, "Hall"))
  rows[7].swatches = every_kind
  [_, page] = lay_out(a4, "", rows) else panic("not two pages")
  expect page.captions.map(it => it.at.y) == [90, 395, 395]
  expect page.raised.strokes.size == every_kind.sum(it => it.strokes(Vec(0, 0)).size)
}

test "the names line up a blank cell after the widest key, on every page" {
  var rows = rows_named(List.filled(10, "Hall"))
  (key, left) = each(("5", 660), ("12", 720), ("101", 780))
  rows[0].key = key
  sheets = lay_out(a4, "", rows)
  names = sheets.flat_map(it => it.raised.words).filter(it => it.cells == braille.translate("Hall"))
  expect sheets.size == 2 and names.map(it => it.at.x) == List.filled(10, left)
  expect sheets[0].raised.words[1].cells == braille.translate(key)
  expect sheets[0].captions[1..3].map(it => (it.text, it.at.x)) == [(key, 480), ("Hall", left)]
}

// How many cells of a one-row legend's name are written, other than blanks.
fn name_cells(paper: Rect, title: Str, key: Key, name: Str) -> Int {
  [page] = lay_out(paper, title, [Row { label: "", key, name, swatches: every_kind }])
    else panic("not one page")
  page.raised.words.filter(it => it.at.x > key_left).sum(it => it.cells.count(cell => cell != 0))
}

test "a name that just fills four lines beside letters is still whole beside a number" {
  tall = Rect { left: 0, top: 0, right: 2100, bottom: 2970 }
  name = "Outpatient orthopaedic assessment examination department observation room 101"
  expect name_cells(tall, "", each("zz", "5", "12", "101"), name) == 71
}

test "any name that's whole beside letters is whole beside a number, and on the page" (
  lengths: List<u8>,
  paper: Paper,
  is_landscape: Bool,
) {
  words = lengths[..min(lengths.size, 12)].map(length => "q".repeat(Int(length) % 40))
  (name, title) = (words.join(" "), "plan ".repeat(40))
  size = Drawing { title: "", parts: [], paper, is_landscape }.page()
  whole = words.sum(word => word.size)
  expect (name_cells(size, title, "101", name) == whole)
    == (name_cells(size, title, "zz", name) == whole)
}
