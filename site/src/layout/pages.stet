// A page is a raised sheet, with a little ordinary print for the trainer.
import ../geometry/grid { Point, Rect, mm }
import ../rules/braille
import ../rules/sheet { Sheet, Stroke, Word, cell_pitch, dot_width, line_pitch, word_width }

pub const margin = 13 * mm
pub const caption_size = 32

// A title or a name is cut off after this many lines of braille.
pub const max_lines = 4

// `at` is the left end of the text's baseline.
pub data Caption { at: Point, text: Text }

pub data Page { raised: Sheet, captions: List<Caption> = [] }

// Returns a page that has only a heading, and how far down the room under that begins.
pub fn with_heading(paper: Rect, heading: Str) -> (Page, Int) {
  claim every word in result.0.raised.words { word.at.x == margin }

  var page = Page { raised: Sheet(paper) }
  page.captions.push(Caption { at: Point { x: margin, y: margin - 4 * mm }, text: heading })
  page.write(heading, Point { x: margin, y: margin })
  (page, margin + line_count(paper, heading, margin) * line_pitch + 3 * mm)
}

pub fn wrapped(paper: Rect, text: Str, left: Int) -> List<List<braille.Cell>> {
  braille.wrap(text, (paper.right - margin - left - word_width(1)) / cell_pitch + 1)
}

fn line_count(paper: Rect, text: Str, left: Int) -> Int {
  min(wrapped(paper, text, left).size, max_lines)
}

pub fn is_cut_off(paper: Rect, text: Str, left: Int) -> Bool {
  wrapped(paper, text, left).size > max_lines
}

// Writes braille from `at` to the right margin, in a space that the caller has left for it.
pub fn Page.write(edit self, text: Str, at: Point, most_lines: Int = max_lines) {
  spec before = old @raised.words
  claim @raised.words.size >= before.size and @raised.words[..before.size] == before
  claim every i in before.size..@raised.words.size { @raised.words[i].at.x == at.x }

  for index, cells in wrapped(@raised.paper, text, at.x) {
    if index == most_lines { break }
    word = Word { at: Point { x: at.x, y: at.y + index * line_pitch }, cells }
    if not @raised.write(word) { panic("no room was left for some braille") }
  }
}

// All that's raised, braille too, grouped by the width of the pen that draws it.
pub fn Page.inks(self) -> Map<Int, List<Stroke>> {
  // Every line and every dot is there, a dot is 1.5 mm wide, and there's nothing else.
  claim every stroke in @raised.strokes { is_inked(result, stroke) }
  claim every word in @raised.words {
    every dot in word.dots() { is_inked(result, Stroke { from: dot, to: dot, width: 15 }) }
  }

  claim every width, strokes in result {
    every stroke in strokes {
      stroke.width == width and (@raised.strokes.has(stroke) or is_braille(@raised, stroke))
    }
  }

  dots = @raised.words.flat_map(word => word.dots())
  by_width(@raised.strokes + dots.map(dot => Stroke { from: dot, to: dot, width: dot_width }))
}

spec fn is_inked(inks: Map<Int, List<Stroke>>, stroke: Stroke) -> Bool {
  inks.get(stroke.width) is some(group) and group.has(stroke)
}

spec fn is_braille(raised: Sheet, stroke: Stroke) -> Bool {
  stroke.width == 15
    and stroke.from == stroke.to
    and any word in raised.words { word.dots().has(stroke.from) }
}

pub fn by_width(strokes: [Stroke]) -> Map<Int, List<Stroke>> {
  claim every stroke in strokes { is_inked(result, stroke) }
  claim every width, group in result {
    every stroke in group { stroke.width == width and strokes.has(stroke) }
  }

  var groups = Map<Int, List<Stroke>>()
  for stroke in strokes { groups.get_or_insert(stroke.width, []).push(stroke) }

  groups
}

// Where a stroke ends, as SVG and PDF both write it. A dot is given a hundredth of a millimetre of
// length, since some PDF viewers stretch one that has none into an oval.
pub fn written_end(stroke: Stroke) -> Text {
  nudge = if stroke.from == stroke.to { ".1" } else { "" }
  "{stroke.to.x}{nudge} {stroke.to.y}"
}
