// Lays out the legend. Each row has its samples to feel, then a key, and then the name in full.
import ../geometry/grid { Point, Rect, mm }
import ../geometry/plane { Segment, Vec }
import ../rules/braille { Cell }
import ../rules/legend { Key }
import ../rules/sheet { Stroke, Word, cell_pitch, line_pitch }
import ../rules/texture { Texture }
import ./hatching
import ./pages { Caption, Page, margin }
import ./pen { Symbol }

pub const swatch_size = Vec(280, 140)

// A row's swatches are one under another, with this between their ink. The next row's first is
// farther off, so that a finger can tell whose they are.
const swatch_gap = 5 * mm

// This is the room that a row leaves for its last swatch.
const swatch_room = 19 * mm

// A swatch is cut from this place in its texture, where at least two rows of each one show.
const swatch_source = Vec(-50, -42)

const key_left = margin + 35 * mm

// How one kind of part feels on the diagram.
pub type Swatch = area(Texture) | landmark(Symbol) | wall | route | doorway

pub data Row { key label: Text, key: Key, name: Text, swatches: List<Swatch> }

pub fn Swatch.strokes(self, at: Vec) -> List<Stroke> {
  middle = Segment(at + Vec(0.0, swatch_size.y / 2.0), at + Vec(swatch_size.x, swatch_size.y / 2.0))
  match self {
    :area(fill) => textured_box(fill, at)
    :landmark(symbol) => pen.strokes(symbol.outline(middle.at(0.5)), :landmark)
    :wall => pen.strokes([middle], :wall)
    :route => pen.strokes([middle], :route)
    :doorway => pen.strokes([middle.part(0.0, 0.3), middle.part(0.7, 1.0)], :area)
  }
}

// How far a swatch's ink reaches above and below its middle.
table reach(swatch: Swatch) -> Int {
  :area(_)     => 75
  :landmark(_) => 40
  else         => 9
}

// How far one of a row's swatches is below the first.
fn Row.drop_to(self, index: Int) -> Int {
  List.filled_by(index, i => reach(@swatches[i]) + swatch_gap + reach(@swatches[i + 1])).sum()
}

fn textured_box(fill: Texture, at: Vec) -> List<Stroke> {
  corners = plane.rectangle(swatch_source, swatch_size)
  outline = plane.edges(corners, true)
  bands = hatching.margins_round(outline, pen.width(:area))
  marks = hatching.hatch(fill, plane.bounds_of(corners), bands, it => plane.encloses(outline, it))
  shift = at - swatch_source
  (pen.strokes(outline, :area) + marks).map(
    it => pen.stroke(pen.line_of(it).shifted(shift), it.width)
  )
}

// What a finger finds as it runs down a page's column of keys.
pub spec fn keys_on(page: Page) -> [[Cell]] {
  page.raised.words.filter(word => word.at.x == key_left).map(word => word.cells[..])
}

pub spec fn keys_of(rows: [Row]) -> [[Cell]] { rows.map(row => legend.spelled(row.key)[..]) }

pub fn heading(title: Str) -> Text {
  if title.is_blank() { "Key" } else { "Key: {title}" }
}

// The names are in one column, which starts a blank cell after the widest key.
fn name_left(rows: [Row]) -> Int {
  past_key(rows.map(row => legend.spelled(row.key).size).max() else 2)
}

fn past_key(cell_count: Int) -> Int { key_left + (cell_count + 1) * cell_pitch }

// This goes by the room beside two letters, so that a number never costs a name its end.
pub fn is_cut_off(paper: Rect, name: Str) -> Bool { pages.is_cut_off(paper, name, past_key(2)) }

fn name_lines(paper: Rect, name: Str, left: Int) -> Int {
  if is_cut_off(paper, name) { pages.max_lines } else { pages.wrapped(paper, name, left).size }
}

pub fn lay_out(paper: Rect, title: Str, rows: [Row]) -> List<Page> {
  claim result.flat_map(page => keys_on(page)) == keys_of(rows)

  (blank, top) = pages.with_heading(paper, heading(title))
  left = name_left(rows)
  groups = paginate(paper, rows, left, paper.bottom - margin + 4 * mm - top)
  var sheets = List<Page>()
  for at, group in groups {
    invariant sheets.flat_map(page => keys_on(page)) == keys_of(groups[..at].flat_map(it => it))

    sheets.push(with_rows(blank, group, left, top))
  }

  sheets
}

fn with_rows(blank: Page, rows: [Row], left: Int, top: Int) -> Page {
  proved require left > key_left
  claim keys_on(result) == keys_on(blank) + keys_of(rows)

  var page = blank, y = top
  for row in rows {
    add_row(edit page, row, left, y)
    y += row_height(page.raised.paper, row, left)
  }

  page
}

fn row_height(paper: Rect, row: Row, left: Int) -> Int {
  max(name_height(paper, row, left), row.drop_to(row.swatches.size - 1) + swatch_room)
}

fn name_height(paper: Rect, row: Row, left: Int) -> Int {
  max(name_lines(paper, row.name, left), 1) * line_pitch + 9 * mm
}

fn paginate(paper: Rect, rows: [Row], left: Int, room: Int) -> List<List<Row>> {
  // No row is lost or repeated at the turn of a page.
  claim result.flat_map(group => group) == rows

  var groups = List<List<Row>>(), current = List<Row>(), used = 0
  for row in rows {
    height = row_height(paper, row, left)
    if used + height > room {
      groups.push(replace(edit current, []))
      used = 0
    }

    current.push(row)
    used += height
  }

  if not current.is_empty() { groups.push(current) }
  groups
}

fn add_row(edit page: Page, row: Row, left: Int, top: Int) {
  proved require left > key_left
  claim keys_on(page) == keys_on(old page) + keys_of([row])

  for index, swatch in row.swatches {
    for stroke in swatch.strokes(Vec(F64(margin), F64(top + row.drop_to(index)))) {
      if not page.raised.draw(stroke) { panic("no room was left for a swatch") }
    }
  }

  key = Word { at: Point { x: key_left, y: top + 1 * mm }, cells: legend.spelled(row.key) }
  if not page.raised.write(key) { panic("no room was left for a key") }
  spec keyed = page.raised.words
  prove keys_on(page) == keys_on(old page) + keys_of([row])
  page.write(
    row.name,
    Point { x: left, y: top + 1 * mm },
    name_lines(page.raised.paper, row.name, left),
  )
  prove page.raised.words == keyed + page.raised.words[keyed.size..]
  prove page.raised.words[keyed.size..].filter(word => word.at.x == key_left).is_empty()

  baseline = top + name_height(page.raised.paper, row, left) - 55
  page.captions.push(Caption { at: Point { x: key_left, y: baseline }, text: row.key })
  page.captions.push(Caption { at: Point { x: left, y: baseline }, text: row.name })
}
