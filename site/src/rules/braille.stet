// Turns print into uncontracted Unified English Braille, in lower case.
import unicode

// Bit 0 is dot 1, and bit 5 is dot 6. Dots 1 to 3 run down the left, and 4 to 6 down the right.
pub type Cell = Int where 0 <= it < 64

pub const space: Cell = 0
pub const all_six_dots = cell_of("123456")

pub const number_sign = cell_of("3456")
const letter_sign = cell_of("56")

const letters: List<Cell> = cells_of("1 12 14 145 15 124 1245 125 24 245")
  + cells_of("13 123 134 1345 135 1234 12345 1235 234 2345")
  + cells_of("136 1236 2456 1346 13456 1356")

// U+2044 is the slash in a fraction such as ½.
table punctuation(character: Char) -> Str? {
  ','               => "2"
  '.'               => "256"
  ';'               => "23"
  ':'               => "25"
  '!'               => "235"
  '?'               => "236"
  '\'' or '’'       => "3"
  '-'               => "36"
  '–' or '—'        => "6 36"
  '/' or '\u{2044}' => "456 34"
  '('               => "5 126"
  ')'               => "5 345"
  '&'               => "4 12346"
  '+'               => "5 235"
  '#'               => "456 1456"
  else              => none
}

// Reads a cell from its dot numbers, such as "145".
fn cell_of(dots: Str) -> Cell { dots.bytes.sum(dot => 1 << Int(dot - '1')) }

fn cells_of(dots: Str) -> List<Cell> { dots.words().list().map(cell_of) }

pub fn letter(character: u8) -> Cell {
  require character is 'a'..='z'

  letters[Int(character - 'a')]
}

// After a number sign, the letters a to j are the digits 1 to 9, and then 0.
pub fn digit(character: u8) -> Cell {
  require character is '0'..='9'

  letters[(Int(character - '0') + 9) % 10]
}

// Lowers the case, takes off the accents and leaves single spaces between the words.
pub fn simplified(text: Str) -> Text {
  var plain = "", is_after_number = false, is_after_digit = false
  for character in text.chars {
    piece = unaccented("{character}")
    if piece.is_empty() { continue }

    // A sign such as ½ or ² is spelled with digits, which mustn't run into a number beside it.
    (is_number, is_digit) = (piece.bytes.any(it => it.is_digit()), unicode.is_digit(character))
    if is_number and is_after_number and not (is_digit and is_after_digit) { plain.add(" ") }
    plain.add(piece)
    (is_after_number, is_after_digit) = (is_number, is_digit)
  }

  plain.words().list().join(" ")
}

fn unaccented(text: Str) -> Text {
  var plain = ""
  for character in unicode.lower(unicode.nfkd(text)).chars {
    if unicode.mark_category(character) is none { plain.push_char(character) }
  }

  plain
}

// A character that has no braille here is left out, and `unwritable` lists those.
pub fn translate(text: Str) -> List<Cell> { spell(simplified(text)) }

fn spell(plain: Str) -> List<Cell> {
  var cells = List<Cell>(), is_in_number = false, has_skipped = false
  for character in plain.trim().chars {
    if not is_writable(character) {
      has_skipped = true
      continue
    }

    match character {
      '0'..='9' => {
        // What was left out came between two numbers, as in "3×4".
        if not is_in_number or has_skipped { cells.push(number_sign) }
        cells.push(digit(u8(Int(character))))
      }
      'a'..='z' => {
        // The digits are the letters a to j, so one of those would go on with the number.
        if is_in_number and character <= 'j' { cells.push(letter_sign) }
        cells.push(letters[Int(character) - Int('a')])
      }
      ' ' => cells.push(space)
      else => cells.append(cells_of(punctuation(character) else panic("it's writable")))
    }

    is_in_number = character is '0'..='9' or (is_in_number and character is '.' | ',')
    has_skipped = false
  }

  cells
}

fn is_writable(character: Char) -> Bool {
  character is 'a'..='z' | '0'..='9' | ' ' or punctuation(character) is not none
}

pub fn unwritable(text: Str) -> Text {
  var missing = ""
  for character in simplified(text).chars {
    if is_writable(character) { continue }
    if not missing.contains("{character}") { missing.push_char(character) }
  }

  missing
}

// Breaks text into lines at its spaces. A word that's longer than a line is split, and each line is
// translated by itself, so that a number that's split gets its sign again.
pub fn wrap(text: Str, width: Int) -> List<List<Cell>> {
  require width >= 2

  var lines = List<Text>(), line = ""
  for word in simplified(text).words() {
    if spell("{line} {word}").size > width { lines.push(replace(edit line, "")) }
    line.add(" ")
    var has_skipped = false
    for character in word.chars {
      // One character that's left out stands for a run of them, or a line could grow without end.
      if has_skipped and not is_writable(character) { continue }
      has_skipped = not is_writable(character)

      if spell("{line}{character}").size > width { lines.push(replace(edit line, "")) }
      line.push_char(character)
    }
  }

  lines.push(line)
  lines.map(each => spell(each)).filter(cells => not cells.is_empty())
}
