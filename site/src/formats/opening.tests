import ../geometry/grid { Point }
import ../rules/drawing { Part }

const blank = Drawing { title: "", parts: [] }
const too_many = "That has too many corners and curves. Try a simpler drawing."

// The first line is kept, and the rest are dropped.
fn zigzags(sizes: [Int]) -> Drawing {
  parts = List.filled_by(sizes.size, index => Part {
    corners: List.filled_by(sizes[index], i => Point { x: i, y: index * 10 + i % 2 }),
    is_closed: false,
    name: "",
    role: :wall,
    is_kept: index == 0,
  })

  Drawing { title: "", parts }
}

fn outcome(text: Str) -> Text {
  (opened, _) = read(text, blank) catch e { return e.message }
  "{opened.parts.sum(part => part.corners.size)} corners"
}

test "a working copy may have 20,000 corners in all, and no more" {
  expect outcome(json.encode(zigzags([10_000, 10_000]))) == "20000 corners"
  expect outcome(json.encode(zigzags([10_000, 10_001]))) == too_many
}

test "every form of drawing has the same limit, however its corners are shared out" {
  (count, extra) = (each(1, 500), each(0, 1))
  source = zigzags([20_000 / count + extra] + List.filled(count - 1, 20_000 / count))
  lines = source.parts.map(part => part.corners.map(it => "{it.x},{it.y}").join(" "))
  text = each(
    json.encode(source),
    lines.map(points => "line {points}").join("\n"),
    lines.map(points => "<polyline points='{points}'/>").join(""),
  )
  expect outcome(text) == if extra == 0 { "20000 corners" } else { too_many }
}

test "a larger drawing that the browser has already kept can still be read back" {
  large = zigzags([20_001])
  expect json.try_decode<Drawing>(json.encode(large)) == large
}
