// Takes the shapes and their names from an SVG. None of its markup is ever put in the page.
import html { Tag }
import ../geometry/plane { Vec }
import ./shapes { Shape }
import ./svg_holes
import ./svg_moves { Sizing }
import ./svg_names { Names }
import ./svg_numbers { length_of }
import ./svg_path
import ./svg_style { StyleSheet }
import ./svg_transform { Transform }
import ./svg_writing { Setting, Writing }

const never_shown: List<Text> = [
  "defs", "symbol", "clippath", "mask", "pattern", "marker", "metadata", "desc",
]

// The pieces of one path have the same `path`, which is the first one's place among those found.
type Found { shape: Shape, path: Int, names: Names }

type Element {
  name: Text,

  // The shapes that are found from here on are this element's, or are inside it.
  first_found: Int,
  is_shape: Bool = false,

  // This is none if the place of what's in it can't be worked out.
  transform: Transform? = none,
  sizing: Sizing = :by_attributes,
  setting: Setting = Setting {},

  // Nothing in an element that's left out is read. What's in an invisible one may be made visible.
  is_left_out: Bool = false,
  is_visible: Bool = false,
}

type Reader {
  sheet: StyleSheet,
  open: List<Element> = [],
  found: List<Found> = [],
  writing: Writing = Writing(),
  title: Text = "",
  skipped: Int = 0,
}

// `skipped` counts the things that would show in a browser, but couldn't be read as shapes.
pub data Picture { title: Text = "", shapes: List<Shape>, skipped: Int = 0 }

pub fn read(source: Str) -> Picture {
  tokens = html.tokens(source)
  var reader = Reader { sheet: StyleSheet(tokens) }
  for token in tokens {
    match token {
      :start(tag) => reader.enter(tag)
      :end(name) =>
        reader.open.truncate(reader.open.find_last_where(it => it.name == name) else continue)
      :text(text) => reader.hear(text)
      :comment(_) => {}
    }
  }

  shapes.check_size(reader.found.map(it => it.shape))
  reader.set_holes_apart()
  reader.share_out_writing()
  named = reader.found.map(it => Shape { ..it.shape, name: it.names.best() })
  Picture { title: svg_names.tidy(reader.title), shapes: named, skipped: reader.skipped }
}

fn Reader.enter(edit self, tag: Tag) {
  var element = @element_for(tag)
  if not element.is_left_out {
    // Invisible writing still has a place, from which a visible span of it goes on.
    if tag.name is "text" | "tspan" | "textpath" { @writing.enter(tag, element.setting) }
    if element.is_visible { @collect(tag, edit element) }
  }

  if not tag.is_self_closing { @open.push(element) }
}

// Joins what a tag says of itself to what it takes over from the element round it. What's inside a
// shape that CSS surely resizes has no known place either.
fn Reader.element_for(self, tag: Tag) -> Element {
  if @open.last()?.is_left_out == true or not @is_displayed(tag) {
    return Element { name: tag.name, first_found: @found.size, is_left_out: true }
  }

  sizing = svg_moves.sizing_of(tag, @sheet)
  Element {
    name: tag.name,
    first_found: @found.size,
    transform: if sizing == :by_css { none } else { @transform_of(tag) },
    sizing,
    setting: (@open.last()?.setting else Setting {}).inside(tag, @sheet),
    is_visible: @is_visible(tag),
  }
}

fn Reader.is_displayed(self, tag: Tag) -> Bool {
  not never_shown.has(tag.name) and @sheet.value(tag, "display") != "none"
}

fn Reader.is_visible(self, tag: Tag) -> Bool {
  match @sheet.value(tag, "visibility") {
    "hidden" | "collapse" => false
    "visible" | "initial" => true
    else => @open.last()?.is_visible else true
  }
}

fn Reader.transform_of(self, tag: Tag) -> Transform? {
  if tag.name == "svg" and @open.any(it => it.name == "svg") { return none }
  outer = if @open.last() is some(parent) { try parent.transform } else { Transform {} }
  own = try svg_transform.read(tag.get("transform") else "")
  if svg_moves.is_moved(tag, own, @sheet) { none } else { outer.after(own) }
}

// Adds an element's own shapes. If it can't be read, it's counted, and left out whole.
fn Reader.collect(edit self, tag: Tag, edit element: Element) {
  match element.placed_outlines(tag) {
    some(pieces) => {
      names = Names.of(tag)
      @found.append(pieces.map(shape => Found { shape, path: element.first_found, names }))
      element.is_shape = not pieces.is_empty()
    }
    none => {
      @skipped += 1
      element.is_left_out = true
    }
  }
}

fn Element.placed_outlines(self, tag: Tag) -> List<Shape>? {
  if @sizing != :by_attributes { return none }
  transform = try @transform
  pieces = try outlines(tag)
  pieces.map(it => Shape { ..it, points: it.points.map(point => transform.apply(point)) })
}

fn outlines(tag: Tag) -> List<Shape>? {
  points: List<Vec> = match tag.name {
    "rect" => plane.rectangle(try pair(tag, "x", "y"), try pair(tag, "width", "height"))
    "circle" => plane.ring(try pair(tag, "cx", "cy"), try pair(tag, "r", "r"))
    "ellipse" => plane.ring(try pair(tag, "cx", "cy"), try pair(tag, "rx", "ry"))
    "line" => [try pair(tag, "x1", "y1"), try pair(tag, "x2", "y2")]
    "polyline" => return svg_path.read("M{try tag.get("points")}")
    "polygon" => return svg_path.read("M{try tag.get("points")}Z")
    "path" => return svg_path.read(try tag.get("d"))
    "use" | "image" => return none
    else => return []
  }

  [Shape { points, is_closed: tag.name != "line" }]
}

fn pair(tag: Tag, x: Str, y: Str) -> Vec? { Vec(try length_of(tag, x), try length_of(tag, y)) }

fn Reader.hear(edit self, text: Str) {
  element = @open.last() else return
  if element.is_left_out or not element.is_visible { return }

  if @open is [.., owner, inner] and inner.name == "title" {
    match owner.name {
      "svg" => @title.add(text)
      _ if text.is_blank() => {}
      else => for edit found in @found[owner.first_found..] {
        if owner.is_shape { found.names.title = text } else { found.names.group_title = text }
      }
    }
  } else if @open.any(it => it.name == "text") {
    @writing.add(text, element.setting, element.transform)
  }
}

// A hole, such as a courtyard, isn't what its path's names are for.
fn Reader.set_holes_apart(edit self) {
  for index in svg_holes.find(@found.map(it => it.shape), @found.map(it => it.path)) {
    edit hole = @found[index]
    (hole.names, hole.shape.is_closed) = (Names {}, true)
  }
}

fn Reader.share_out_writing(edit self) {
  for index, text in @writing.share_out(@found.map(it => it.shape)) {
    @found[index].names.writing = text
  }
}
