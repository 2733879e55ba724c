import ../geometry/grid { Point }
import ../rules/sheet { Word }
import ./fixtures { in_millimetres }
import ./regions { Regions }

const card = Rect { left: 0, top: 0, right: 1000, bottom: 1000 }

fn filled(lines: [Str], of: Texture, words: [Word] = []) -> List<Stroke> {
  all = in_millimetres(lines)
  var page = Sheet(card)
  for word in words { expect page.write(word) }

  _ = fill(edit page, all[0], of, all, Regions(all), [])
  page.strokes
}

test "a texture stays within its room, and off the table that's in it" {
  of = each(texture.raised)
  strokes = filled(["area polygon 0,0 100,0 0,100 Hall", "area rect 15 15 25 25 Table"], of)
  table_top = Rect { left: 150, top: 150, right: 400, bottom: 400 }
  expect strokes.size > 10
  expect strokes.all(it => table_top.grown(20).is_missed_by(it.from, it.to))
  expect strokes
    .flat_map(it => [it.from, it.to])
    .all(end => end.x > 20 and end.y > 20 and end.x + end.y < 972)
}

test "lines are cut round a key, and not dropped" {
  room = ["area rect 0 0 100 100 Hall"]
  key = Word { at: Point { x: 450, y: 470 }, cells: [1, 2] }

  // The key and its margin reach from 440 to 566, which takes in the rows at 455, 490, 525 and 560.
  expect filled(room, :rows, [key]).size == filled(room, :rows).size + 4
}

test "no two textures are drawn alike" {
  expect Set.of(Texture.all.map(it => filled(["area rect 0 0 30 30 Hall"], it))).size
    == Texture.all.size
}

test "the pieces of a line count as one mark" {
  (of, room) = (each(Texture.rows, Texture.slants), ["area rect 0 0 100 100 Hall"])
  key = Word { at: Point { x: 450, y: 470 }, cells: [1, 2] }
  expect mark_count(of, filled(room, of, [key])) == filled(room, of).size
}
