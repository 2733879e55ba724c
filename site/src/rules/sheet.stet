// A sheet is everything that's raised on one piece of paper. The screen, the printer and the files
// all draw from one, so the rules about braille are kept here.
import ../geometry/grid { Point, Rect, mm }
import ./braille { Cell }

// These are braille's standard sizes. Nothing here knows the drawing's scale.
pub const dot_width = 15
const dot_pitch = 25
pub const cell_pitch = 60
pub const line_pitch = 100

// This is a dot's radius, rounded up.
const dot_reach = 8

// A finger needs this much bare paper round braille to read it.
pub const clearance = 3 * mm

// This is the bare paper that a blank cell leaves between two words.
const word_gap = 2 * cell_pitch - dot_pitch - 2 * dot_reach

// A straight line with round ends. A texture's dot is a stroke of no length.
pub data Stroke { from: Point, to: Point, width: Int }

// A row of braille cells. `at` is its top left corner.
pub data Word { at: Point, cells: List<Cell> }

pub const word_height = 2 * dot_pitch + 2 * dot_reach

pub fn word_width(cell_count: Int) -> Int {
  (cell_count - 1) * cell_pitch + dot_pitch + 2 * dot_reach
}

pub fn Word.bounds(self) -> Rect {
  Rect {
    left: @at.x,
    top: @at.y,
    right: @at.x + word_width(@cells.size),
    bottom: @at.y + word_height,
  }
}

// The centre of one of a cell's six places, which are counted from 0.
fn Word.place(self, index: Int, dot: Int) -> Point {
  Point {
    x: @at.x + dot_reach + index * cell_pitch + dot / 3 * dot_pitch,
    y: @at.y + dot_reach + dot % 3 * dot_pitch,
  }
}

// Wherever a word is, its dots are 2.5 mm apart and its cells 6 mm.
spec fn is_standard(word: Word, dot: Point) -> Bool {
  (across, down) = (dot.x - word.at.x - 8, dot.y - word.at.y - 8)
  (across % 60 == 0 or across % 60 == 25) and (down == 0 or down == 25 or down == 50)
}

spec fn is_wholly_in(bounds: Rect, dot: Point) -> Bool {
  2 * min(dot.x - bounds.left, bounds.right - dot.x) >= dot_width
    and 2 * min(dot.y - bounds.top, bounds.bottom - dot.y) >= dot_width
}

// Braille numbers a cell's places 1 to 3 down the left, and 4 to 6 down the right.
spec fn is_in_place(word: Word, index: Int, number: Int, dot: Point) -> Bool {
  (across, down) = (dot.x - word.at.x - 8 - 60 * index, dot.y - word.at.y - 8)
  if number <= 3 {
    across == 0 and down == 25 * (number - 1)
  } else {
    across == 25 and down == 25 * (number - 4)
  }
}

spec fn is_raised(cell: Cell, number: Int) -> Bool {
  match number {
    1 => cell % 2 >= 1
    2 => cell % 4 >= 2
    3 => cell % 8 >= 4
    4 => cell % 16 >= 8
    5 => cell % 32 >= 16
    6 => cell >= 32
    else => false
  }
}

spec fn is_missing(word: Word, index: Int, number: Int, dots: [Point]) -> Bool {
  is_raised(word.cells[index], number)
    and not any dot in dots { is_in_place(word, index, number, dot) }
}

spec fn is_called_for(word: Word, dot: Point) -> Bool {
  any index in 0..word.cells.size {
    any number in 1..=6 {
      is_raised(word.cells[index], number) and is_in_place(word, index, number, dot)
    }
  }
}

// The centres of the raised dots.
pub fn Word.dots(self) -> List<Point> {
  claim every dot in result { is_standard(self, dot) and is_wholly_in(@bounds(), dot) }

  // Each dot that a cell calls for is in its own place, and there's no other.
  claim every i in 0..@cells.size {
    every n in 1..=6 { not is_missing(self, i, n, result) }
  }

  claim every dot in result { is_called_for(self, dot) }

  var dots = List<Point>()
  for index, cell in @cells {
    invariant every i in 0..index {
      every n in 1..=6 { not is_missing(self, i, n, dots) }
    }

    invariant every it in dots { is_called_for(self, it) }

    for dot in 0..6 {
      invariant every i in 0..index {
        every n in 1..=6 { not is_missing(self, i, n, dots) }
      }

      invariant every n in 1..=dot { not is_missing(self, index, n, dots) }
      invariant every it in dots { is_called_for(self, it) }

      prove is_raised(cell, dot + 1) == (((cell >> dot) & 1) == 1) by { cases dot }
      if ((cell >> dot) & 1) == 1 {
        dots.push(@place(index, dot))
        prove is_in_place(self, index, dot + 1, dots[dots.size - 1])
      }
    }
  }

  dots
}

// Whether this stroke's ink stays out of the bare paper round some braille.
pub fn Stroke.is_clear_of(self, bounds: Rect) -> Bool {
  bounds.grown(clearance + (@width + 1) / 2).is_missed_by(@from, @to)
}

pub type Sheet {
  pub readonly paper: Rect,
  pub readonly strokes: List<Stroke> = [],
  pub readonly words: List<Word> = [],
}
  // Braille never comes near a line, other braille or the paper's edge.
  claim every word in @words {
    every stroke in @strokes { stroke.is_clear_of(word.bounds()) }
  }
  claim every later in 0..@words.size {
    every earlier in 0..later { are_apart(@words[earlier].bounds(), @words[later].bounds()) }
  }
  claim every word in @words { @paper.encloses(word.bounds().grown(clearance)) }

// Words that are side by side need a blank cell between them, or they'd be read as one.
fn are_apart(a: Rect, b: Rect) -> Bool {
  max(b.top - a.bottom, a.top - b.bottom) > clearance
    or max(b.left - a.right, a.left - b.right) >= word_gap
}

pub fn Sheet.new(paper: Rect) -> Sheet { Sheet { paper } }

pub fn Sheet.has_room(self, bounds: Rect) -> Bool {
  @paper.encloses(bounds.grown(clearance))
    and @words.all(word => are_apart(word.bounds(), bounds))
    and @strokes.all(stroke => stroke.is_clear_of(bounds))
}

// Returns false, and writes nothing, if there's no room there.
pub fn Sheet.write(edit self, word: Word) -> Bool {
  claim result == (old self).has_room(word.bounds())
  claim @words == if result { old @words + [word] } else { old @words }
  claim @strokes == old @strokes and @paper == old @paper

  if not @has_room(word.bounds()) { return false }
  @words.push(word)
  true
}

pub fn Sheet.allows(self, stroke: Stroke) -> Bool {
  @words.all(word => stroke.is_clear_of(word.bounds()))
}

// Returns false, and draws nothing, if the stroke would come near any braille.
pub fn Sheet.draw(edit self, stroke: Stroke) -> Bool {
  claim result == (old self).allows(stroke)
  claim @strokes == if result { old @strokes + [stroke] } else { old @strokes }
  claim @words == old @words and @paper == old @paper

  if not @allows(stroke) { return false }
  @strokes.push(stroke)
  true
}

// This is the harm in plain geometry. Take any point along any line of any sheet: the ink there is
// more than 3 mm from every word.
pub proof fn no_ink_near_braille(
  sheet: Sheet,
  word: Word,
  stroke: Stroke,
  near: Rect,
  step: Int,
  steps: Int,
) {
  require sheet.words.has(word) and sheet.strokes.has(stroke)
  require near == word.bounds().grown(30 + (stroke.width + 1) / 2)
  require 0 <= step <= steps and steps > 0
  claim not grid.reaches(stroke.from, stroke.to, step, steps, near)

  grid.a_miss_is_a_miss(near, stroke.from, stroke.to, step, steps)
}

// The same, measured from the dots themselves, so that a slip in a word's bounds can't hide. The
// point is more than a dot's radius, 3 mm and half the line's width from the dot's centre.
pub proof fn no_ink_near_a_dot(
  sheet: Sheet,
  word: Word,
  dot: Point,
  stroke: Stroke,
  step: Int,
  steps: Int,
) {
  require sheet.words.has(word) and word.dots().has(dot) and sheet.strokes.has(stroke)
  require 0 <= step <= steps and steps > 0

  require stroke.is_clear_of(word.bounds()) returns _  // Its numbers don't overflow.

  spec across = stroke.from.x * (steps - step) + stroke.to.x * step - dot.x * steps
  spec down = stroke.from.y * (steps - step) + stroke.to.y * step - dot.y * steps
  claim 2 * max(across.abs(), down.abs()) > (15 + 60 + stroke.width) * steps

  near = word.bounds().grown(30 + (stroke.width + 1) / 2)
  no_ink_near_braille(sheet, word, stroke, near, step, steps)
  prove is_wholly_in(word.bounds(), dot)
  prove 2 * (dot.x - near.left) * steps >= (75 + stroke.width) * steps
  prove 2 * (near.right - dot.x) * steps >= (75 + stroke.width) * steps
  prove 2 * (dot.y - near.top) * steps >= (75 + stroke.width) * steps
  prove 2 * (near.bottom - dot.y) * steps >= (75 + stroke.width) * steps
}

// Two words are never read as one. Their dots have more than 3 mm of bare paper between them down
// the sheet, or else a whole blank cell across it.
pub proof fn no_word_near_another(sheet: Sheet, earlier: Int, later: Int, a: Point, b: Point) {
  require 0 <= earlier < later < sheet.words.size
  require sheet.words[earlier].dots().has(a) and sheet.words[later].dots().has(b)
  claim (a.y - b.y).abs() > 15 + 30 or (a.x - b.x).abs() >= 2 * 60 - 25
}
