// Tells whether CSS gives an element another place or size than its attributes do. Such changes
// aren't followed, so the reader leaves the element out.
import html { Tag }
import ./svg_numbers { is_zero, length_of, pixels }
import ./svg_style { StyleSheet }
import ./svg_transform { Transform }

// Moving the whole picture, or anything round it, does no harm. CSS can't move a span.
const movable: List<Text> = [
  "g", "a", "switch", "text", "foreignobject", "rect", "circle", "ellipse", "line", "polyline",
  "polygon", "path",
]

// CSS can override these attributes, and those of `sizes_of`.
fn places_of(tag: Tag) -> List<Str> {
  match tag.name {
    "rect" => ["x", "y"]
    "circle" | "ellipse" => ["cx", "cy"]
    else => []
  }
}

fn sizes_of(tag: Tag) -> List<Str> {
  match tag.name {
    "rect" => ["width", "height"]
    "circle" => ["r"]
    "ellipse" => ["rx", "ry"]
    "path" => ["d"]
    else => []
  }
}

// A shape that lacks a size may get it from any rule in the SVG, even one that isn't followed.
pub type Sizing = by_attributes | by_css | perhaps_by_css

pub fn sizing_of(tag: Tag, sheet: StyleSheet) -> Sizing {
  sizes = sizes_of(tag)
  if sizes.any(size => is_overridden(tag, size, sheet)) { return :by_css }
  if sizes.any(size => lacks(tag, size) and sheet.may_declare(tag, size)) { return :perhaps_by_css }
  :by_attributes
}

fn lacks(tag: Tag, size: Str) -> Bool {
  length_of(tag, size) == 0.0 or tag.get(size)?.is_blank() == true
}

// `own` is the transform in its attribute, which one in CSS replaces.
pub fn is_moved(tag: Tag, own: Transform, sheet: StyleSheet) -> Bool {
  if not movable.has(tag.name) { return false }

  // A pivot makes no difference to a plain shift.
  (own != Transform { origin: own.origin } and not pivots_on_origin(tag, sheet))
    or (sheet.declared(tag, "transform") is some(value) and read_transform(value) != own)
    or ["translate", "rotate", "scale", "offset", "offset-path"].any(property => {
      sheet.declared(tag, property) is some(value) and not does_nothing(property, value)
    })
    or places_of(tag).any(name => is_overridden(tag, name, sheet))
}

fn is_default(value: Str) -> Bool { value is "none" | "initial" | "unset" | "revert" }

fn read_transform(value: Str) -> Transform? {
  if is_default(value) { return Transform {} }
  if value.ends_with(")") { svg_transform.read(value) } else { none }
}

fn does_nothing(property: Str, value: Str) -> Bool {
  is_default(value) or match property {
    "translate" | "rotate" => value.words().list().all(is_zero)
    "scale" => value.words().list().all(it => it.to_float() == 1.0)
    else => false
  }
}

// Whether CSS declares a length that isn't plainly the one in the tag's attribute.
fn is_overridden(tag: Tag, name: Str, sheet: StyleSheet) -> Bool {
  declared = sheet.declared(tag, name) else return false
  length = if is_default(declared) { 0.0 } else { pixels(declared) else return true }
  length_of(tag, name) != length
}

// A pivot that's given only one way is in the middle the other way.
fn pivots_on_origin(tag: Tag, sheet: StyleSheet) -> Bool {
  pivot = sheet.value(tag, "transform-origin")
  box = sheet.declared(tag, "transform-box") else "view-box"
  sides = pivot.replace(",", " ").words().list().map(it => it is "left" | "top" or is_zero(it))
  (pivot.is_empty() or is_default(pivot) or (sides.size > 1 and not sides.has(false)))
    and (box == "view-box" or is_default(box))
}
