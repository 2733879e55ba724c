const card = Rect { left: 0, top: 0, right: 1000, bottom: 1000 }

// Two cells, which take up 101 across and 66 down.
fn word_at(x: Int, y: Int) -> Word { Word { at: Point { x, y }, cells: braille.translate("kc") } }

fn line(x1: Int, y1: Int, x2: Int, y2: Int) -> Stroke {
  Stroke { from: Point { x: x1, y: y1 }, to: Point { x: x2, y: y2 }, width: 10 }
}

test "a word's dots are where its letters say" {
  dots = word_at(100, 200).dots().map(dot => (dot.x, dot.y))
  expect dots == [(108, 208), (108, 258), (168, 208), (193, 208)]
}

test "a line is refused until its ink is over 3 mm from braille" {
  var sheet = Sheet(card)
  expect sheet.write(word_at(100, 200))
  expect not sheet.draw(line(0, 230, 900, 230))
  expect not sheet.draw(line(0, 165, 900, 165))
  expect sheet.draw(line(0, 164, 900, 164))
  expect sheet.strokes.size == 1
}

test "a slanting line may pass a word's corner" {
  var sheet = Sheet(card)
  expect sheet.write(word_at(100, 200))
  expect not sheet.draw(line(0, 230, 230, 0))
  expect sheet.draw(line(0, 229, 229, 0))
}

test "braille is refused on a line, by other braille and at the edge" {
  var sheet = Sheet(card)
  expect sheet.draw(line(500, 0, 500, 900)) and sheet.write(word_at(100, 200))
  expect not sheet.write(word_at(450, 600))
  expect not sheet.write(word_at(279, 200))
  expect not sheet.write(word_at(880, 200))
  expect sheet.write(word_at(280, 200))
  expect sheet.write(word_at(100, 200 + line_pitch))
}
