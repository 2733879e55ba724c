// Follows an SVG's writing from span to span, and shares it out among the shapes. Letters aren't
// measured, so a span with no `x` is taken to start where the one before it did.
import html { Tag }
import ../geometry/plane { Segment, Vec }
import ./shapes { Shape }
import ./svg_numbers { is_zero, pixels }
import ./svg_style { StyleSheet }
import ./svg_transform { Transform }

// Editors round a line's height differently from one span to the next.
const height_slack = 0.001

// How an element's letters are set, which the elements in it take over.
pub data Setting { baseline_shift: Text = "", is_from_start: Bool = true }

pub fn Setting.inside(self, tag: Tag, sheet: StyleSheet) -> Setting {
  shift = sheet.value(tag, "baseline-shift")
  Setting {
    baseline_shift: if shift is "" | "baseline" or is_zero(shift) {
      @baseline_shift
    } else {
      shift
    },
    is_from_start: match sheet.value(tag, "text-anchor") {
      "start" => true
      "middle" | "end" => false
      else => @is_from_start
    },
  }
}

// `text` counts the texts up to this one. The height is `y` in pixels, and `rest` in other units.
type Line { text: Int, y: F64 = 0.0, rest: F64 = 0.0, baseline_shift: Text = "" }

fn Line.is_same_as(self, other: Line) -> Bool {
  @text == other.text
    and @y.is_near(other.y, height_slack)
    and @rest.is_near(other.rest, height_slack)
    and @baseline_shift == other.baseline_shift
}

fn Line.lower(edit self, length: Str) {
  match pixels(length) {
    some(down) => @y += down
    none => @rest += svg_numbers.leading(length) else 0.0
  }
}

// `at` is none if its place can't be worked out.
type Span { at: Vec?, line: Line, has_x: Bool = false, has_y: Bool = false, letters: Text = "" }

pub type Writing {
  spans: List<Span> = [],

  // Where the next letters will go, before their transform.
  next: Span = Span { at: none, line: Line { text: 0 } },
}

pub fn Writing.new() -> Writing { Writing {} }

fn Writing.has_begun(self) -> Bool { @spans.last()?.line.text == @next.line.text }

// Goes to the start of a `<text>`, a `<tspan>` or a `<textPath>`.
pub fn Writing.enter(edit self, tag: Tag, setting: Setting) {
  if tag.name != "tspan" {
    at: Vec? = if tag.name == "text" { Vec(0, 0) } else { none }
    @next = Span { at, line: Line { text: @next.line.text + 1 } }
  }

  if first_length(tag, "x") is not none { @next.has_x = true }
  if first_length(tag, "y") is some(y) {
    (@next.has_y, @next.line) = (true, Line { text: @next.line.text })
    @next.line.lower(y)
  }

  if first_length(tag, "dy") is some(dy) { @next.line.lower(dy) }
  @next.at = @moved(tag, setting)
}

fn Writing.moved(self, tag: Tag, setting: Setting) -> Vec? {
  from = try @next.at
  at = Vec(try offset(tag, "x", from.x), try offset(tag, "y", from.y))
  (dx, dy) = (offset(tag, "dx", 0.0), offset(tag, "dy", 0.0))
  if not @has_begun() { return at + Vec(try dx, try dy) }
  if @next.has_x { return at + Vec(dx else 0.0, dy else 0.0) }

  // This `dx` is from the end of the last letter, which is only known to be right of its start.
  at + Vec(if setting.is_from_start { max(dx else 0.0, 0.0) } else { 0.0 }, dy else 0.0)
}

// Writing may have a length for each letter.
fn first_length(tag: Tag, name: Str) -> Text? {
  lengths = (tag.get(name) else "").replace(",", " ")
  Text(try lengths.words().list().first())
}

// A length in ems only moves writing by a line or so.
fn offset(tag: Tag, name: Str, otherwise: F64) -> F64? {
  length = first_length(tag, name) else return otherwise
  if length.ends_with("em") { otherwise } else { pixels(length) }
}

pub fn Writing.add(edit self, letters: Str, setting: Setting, transform: Transform?) {
  if letters.is_blank() {
    if @has_begun() { @spans[@spans.size - 1].letters.add(letters) }
    return
  }

  at = if @next.at is some(place) { transform?.apply(place) } else { none }
  line = Line { ..@next.line, baseline_shift: setting.baseline_shift }
  @spans.push(Span { ..@next, at, line, letters })
  (@next.has_x, @next.has_y) = (false, false)
}

// Returns what's written in each shape.
pub fn Writing.share_out(self, all: [Shape]) -> List<Text> {
  var written = List.filled(all.size, Text("")), latest = Map<Int, Line>()
  for index, found in @owners(all) {
    (owner, span) = (found else continue, @spans[index])
    if latest.get(owner)?.is_same_as(span.line) != true { written[owner].add(" ") }
    written[owner].add(span.letters)
    latest[owner] = span.line
  }

  written
}

// A span goes to the smallest shape that it's placed in.
fn Writing.owners(self, all: [Shape]) -> List<Int?> {
  rims = all.map(it => plane.edges(it.points, true))
  closed = List.filled_by(all.size, index => index).filter(index => all[index].is_closed)
  small_first = closed.sorted_by(index => plane.area(rims[index]))
  var owners = List<Int?>(), line = Line { text: 0 }, owner: Int? = none
  for span in @spans {
    if span.line.text != line.text { owner = none }
    is_same_line = span.line.is_same_as(line)
    line = span.line

    // Where a span only runs on, its place is too rough to move it to a desk in the same room.
    stays = is_same_line and not span.has_x and owner is some(room) and span.is_in(rims[room])
    if not stays {
      placed = small_first.first_where(index => span.is_in(rims[index]))

      // A label may spill out of the building, but a note that's written under it is no part of it.
      if placed is not none or (span.has_y and not is_same_line) { owner = placed }
    }

    owners.push(owner)
  }

  owners
}

fn Span.is_in(self, rim: [Segment]) -> Bool { @at is some(at) and plane.encloses(rim, at) }
