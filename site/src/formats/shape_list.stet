// Reads shapes that are typed one to a line, such as "rect 0 0 40 30 Kitchen". A line that begins
// with a role, as in "doorway line 10,0 20,0", is kept from the start.
import unicode
import ../geometry/plane { Vec }
import ../rules/drawing { Role }
import ./shapes { Shape, Unreadable }

table Form | example: Str {
  rect     | "rect 0 0 40 30 Kitchen"
  circle   | "circle 20 15 5 Table"
  line     | "line 0,0 40,0 40,30 Fence"
  polygon  | "polygon 0,0 40,0 20,30 Lawn"
}

pub fn read(text: Str) -> List<Shape> {
  var found = List<Shape>()
  for index, line in text.lines() {
    if line.is_blank() or unicode.trim(line).starts_with("#") { continue }
    found.push(read_line(unicode.words(line), index + 1))
  }

  found
}

fn read_line(words: [Str], line_number: Int) -> Shape {
  role = Role.from_name(words[0].lower_ascii())
  rest = if role is none { words } else { words[1..] }
  form = Form.from_name((rest.first() else "").lower_ascii()) else fail Unreadable {
    message: "Line {line_number} needs a shape: rect, circle, line or polygon.",
  }

  shape = read_shape(form, rest[1..])
    else fail Unreadable { message: "Line {line_number} should look like “{form.example}”." }
  Shape { ..shape, role }
}

fn read_shape(form: Form, words: [Str]) -> Shape? {
  (points, used) = match form {
    :rect => (try read_rect(words), 4)
    :circle => (try read_circle(words), 3)
    :line => try read_points(words, 2)
    :polygon => try read_points(words, 3)
  }

  Shape { points, is_closed: form != :line, name: words[used..].join(" ") }
}

fn read_rect(words: [Str]) -> List<Vec>? {
  [some(x), some(y), some(width), some(height), ..] =
    words.map(word => word.to_float()) else return none
  if width > 0.0 and height > 0.0 { plane.rectangle(Vec(x, y), Vec(width, height)) } else { none }
}

fn read_circle(words: [Str]) -> List<Vec>? {
  [some(x), some(y), some(radius), ..] = words.map(word => word.to_float()) else return none
  if radius > 0.0 { plane.ring(Vec(x, y), Vec(radius, radius)) } else { none }
}

// A word that begins like a point has to be one, or a slip would quietly become part of the name.
fn read_points(words: [Str], least: Int) -> (List<Vec>, Int)? {
  var points = List<Vec>()
  for word in words {
    (before, some(after)) = word.cut(',') else break
    x = before.to_float() else break
    points.push(Vec(x, try after.to_float()))
  }

  if points.size < least or has_stray_point(words[points.size..]) { return none }
  (points, points.size)
}

// Whether what would be the name has a point in it, or begins with one that has lost its comma.
fn has_stray_point(words: [Str]) -> Bool {
  (words is [x, y, ..] and are_numbers(x, y))
    or words.any(word => word.cut(',') is (before, some(after)) and are_numbers(before, after))
}

fn are_numbers(x: Str, y: Str) -> Bool { x.to_float() is not none and y.to_float() is not none }
