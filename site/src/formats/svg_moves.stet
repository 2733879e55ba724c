// Tells whether CSS puts an element anywhere but where its attributes do. Its moves aren't
// followed.
import html { Tag }
import ./svg_numbers { is_zero, pixels }
import ./svg_style { StyleSheet }
import ./svg_transform { Transform }

// Moving the whole picture, or anything round it, does no harm. CSS can't move a span.
const movable: List<Text> = [
  "g", "a", "switch", "text", "foreignobject", "rect", "circle", "ellipse", "line", "polyline",
  "polygon", "path",
]

// CSS can override these attributes, and those of `sizes_of`.
fn places_of(tag: Tag) -> List<Str> {
  match tag.name {
    "rect" => ["x", "y"]
    "circle" | "ellipse" => ["cx", "cy"]
    else => []
  }
}

pub fn sizes_of(tag: Tag) -> List<Str> {
  match tag.name {
    "rect" => ["width", "height"]
    "circle" => ["r"]
    "ellipse" => ["rx", "ry"]
    "path" => ["d"]
    else => []
  }
}

// `own` is the transform in its attribute, which one in CSS replaces.
pub fn is_moved(tag: Tag, own: Transform, sheet: StyleSheet) -> Bool {
  if not movable.has(tag.name) { return false }

  // A pivot makes no difference to a plain shift.
  (own != Transform { origin: own.origin } and not pivots_on_origin(tag, sheet))
    or (sheet.declared(tag, "transform") is some(value) and read_transform(value) != own)
    or ["translate", "rotate", "scale", "offset", "offset-path"].any(property => {
      sheet.declared(tag, property) is some(value) and not does_nothing(property, value)
    })
    or (places_of(tag) + sizes_of(tag)).any(name => {
      sheet.declared(tag, name) is some(value) and not is_same_length(value, tag.get(name) else "0")
    })
}

fn is_default(value: Str) -> Bool { value is "none" | "initial" | "unset" | "revert" }

fn read_transform(value: Str) -> Transform? {
  if is_default(value) { return Transform {} }
  if value.ends_with(")") { svg_transform.read(value) } else { none }
}

fn does_nothing(property: Str, value: Str) -> Bool {
  is_default(value) or match property {
    "translate" | "rotate" => value.words().list().all(is_zero)
    "scale" => value.words().list().all(it => it.to_float() == 1.0)
    else => false
  }
}

fn is_same_length(declared: Str, attribute: Str) -> Bool {
  length = if is_default(declared) { 0.0 } else { pixels(declared) else return false }
  pixels(attribute.trim()) == length
}

// A pivot that's given only one way is in the middle the other way.
fn pivots_on_origin(tag: Tag, sheet: StyleSheet) -> Bool {
  pivot = sheet.value(tag, "transform-origin")
  box = sheet.declared(tag, "transform-box") else "view-box"
  sides = pivot.replace(",", " ").words().list().map(it => it is "left" | "top" or is_zero(it))
  (pivot.is_empty() or is_default(pivot) or (sides.size > 1 and not sides.has(false)))
    and (box == "view-box" or is_default(box))
}
