// Opens whatever was pasted or chosen: SVG, a list of shapes, or a working copy from this page.
import json
import ../rules/drawing { Drawing }
import ./shape_list
import ./shapes { Unreadable }
import ./svg_reader { Picture }

// Returns the drawing, and how many things in the text had to be skipped.
pub fn read(text: Str, before: Drawing) -> (Drawing, Int) {
  // Whatever form it came in, no drawing that opens has over 20,000 corners.
  claim if succeeds { result.0.parts.sum(part => part.corners.size) <= 20_000 }

  content = (text.strip_prefix("\u{feff}") else text).trim()
  if content.starts_with("\{") {
    saved = json.try_decode<Drawing>(content)
      else fail Unreadable { message: "That isn't a working copy from this page." }
    shapes.check_corners(saved.parts.sum(part => part.corners.size))
    return (saved, 0)
  }

  picture = if content.starts_with("<") {
    svg_reader.read(content)
  } else {
    Picture { shapes: shape_list.read(text.replace("\u{feff}", "")) }
  }

  fresh = Drawing { title: picture.title, parts: shapes.to_parts(picture.shapes) }
  (fresh.with_setup_of(before), picture.skipped)
}
