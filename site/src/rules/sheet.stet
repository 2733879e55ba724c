// A sheet is everything that's raised on one piece of paper. The screen, the printer and the files
// all draw from one, so the rules about braille are kept here.
import ../geometry/grid { Point, Rect, mm }
import ./braille { Cell }

// These are braille's standard sizes. Nothing here knows the drawing's scale.
pub const dot_width = 15
const dot_pitch = 25
pub const cell_pitch = 60
pub const line_pitch = 100

// This is a dot's radius, rounded up.
const dot_reach = 8

// A finger needs this much bare paper round braille to read it.
pub const clearance = 3 * mm

// A straight line with round ends. A texture's dot is a stroke of no length.
pub data Stroke { from: Point, to: Point, width: Int }

// A row of braille cells. `at` is its top left corner.
pub data Word { at: Point, cells: List<Cell> }

pub const word_height = 2 * dot_pitch + 2 * dot_reach

pub fn word_width(cell_count: Int) -> Int {
  (cell_count - 1) * cell_pitch + dot_pitch + 2 * dot_reach
}

pub fn Word.bounds(self) -> Rect {
  Rect {
    left: @at.x,
    top: @at.y,
    right: @at.x + word_width(@cells.size),
    bottom: @at.y + word_height,
  }
}

// The centre of one of a cell's six places, which are counted from 0.
fn Word.place(self, index: Int, dot: Int) -> Point {
  Point {
    x: @at.x + dot_reach + index * cell_pitch + dot / 3 * dot_pitch,
    y: @at.y + dot_reach + dot % 3 * dot_pitch,
  }
}

// Wherever a word is, its dots are 2.5 mm apart and its cells 6 mm.
spec fn is_standard(word: Word, dot: Point) -> Bool {
  (across, down) = (dot.x - word.at.x - 8, dot.y - word.at.y - 8)
  (across % 60 == 0 or across % 60 == 25) and (down == 0 or down == 25 or down == 50)
}

spec fn is_wholly_in(bounds: Rect, dot: Point) -> Bool {
  2 * min(dot.x - bounds.left, bounds.right - dot.x) >= dot_width
    and 2 * min(dot.y - bounds.top, bounds.bottom - dot.y) >= dot_width
}

// The centres of the raised dots.
pub fn Word.dots(self) -> List<Point> {
  claim every dot in result { is_standard(self, dot) and is_wholly_in(@bounds(), dot) }

  var dots = List<Point>()
  for index, cell in @cells {
    for dot in 0..6 {
      if ((cell >> dot) & 1) == 1 { dots.push(@place(index, dot)) }
    }
  }

  dots
}

// Whether this stroke's ink stays out of the bare paper round some braille.
pub fn Stroke.is_clear_of(self, bounds: Rect) -> Bool {
  bounds.grown(clearance + (@width + 1) / 2).is_missed_by(@from, @to)
}

pub type Sheet {
  pub readonly paper: Rect,
  pub readonly strokes: List<Stroke> = [],
  pub readonly words: List<Word> = [],
}
  // Braille never comes near a line, other braille or the paper's edge.
  claim every word in @words {
    every stroke in @strokes { stroke.is_clear_of(word.bounds()) }
  }
  claim every later in 0..@words.size {
    every earlier in 0..later { are_apart(@words[earlier].bounds(), @words[later].bounds()) }
  }
  claim every word in @words { @paper.encloses(word.bounds().grown(clearance)) }

fn are_apart(a: Rect, b: Rect) -> Bool { a.grown(clearance).is_apart_from(b) }

pub fn Sheet.new(paper: Rect) -> Sheet { Sheet { paper } }

pub fn Sheet.has_room(self, bounds: Rect) -> Bool {
  @paper.encloses(bounds.grown(clearance))
    and @words.all(word => are_apart(word.bounds(), bounds))
    and @strokes.all(stroke => stroke.is_clear_of(bounds))
}

// Returns false, and writes nothing, if there's no room there.
pub fn Sheet.write(edit self, word: Word) -> Bool {
  claim result == (old self).has_room(word.bounds())
  claim @words == if result { old @words + [word] } else { old @words }
  claim @strokes == old @strokes and @paper == old @paper

  if not @has_room(word.bounds()) { return false }
  @words.push(word)
  true
}

pub fn Sheet.allows(self, stroke: Stroke) -> Bool {
  @words.all(word => stroke.is_clear_of(word.bounds()))
}

// Returns false, and draws nothing, if the stroke would come near any braille.
pub fn Sheet.draw(edit self, stroke: Stroke) -> Bool {
  claim result == (old self).allows(stroke)
  claim @strokes == if result { old @strokes + [stroke] } else { old @strokes }
  claim @words == old @words and @paper == old @paper

  if not @allows(stroke) { return false }
  @strokes.push(stroke)
  true
}

// This is the harm in plain geometry. Take any point along any line of any sheet: the ink there is
// more than 3 mm from every word.
pub proof fn no_ink_near_braille(
  sheet: Sheet,
  word: Word,
  stroke: Stroke,
  near: Rect,
  step: Int,
  steps: Int,
) {
  require sheet.words.has(word) and sheet.strokes.has(stroke)
  require near == word.bounds().grown(30 + (stroke.width + 1) / 2)
  require 0 <= step <= steps and steps > 0
  claim not grid.reaches(stroke.from, stroke.to, step, steps, near)

  grid.a_miss_is_a_miss(near, stroke.from, stroke.to, step, steps)
}
