// What's being added to the sheet, or moved on it. The drawing doesn't change until that's done.
import extra/zoomable { Zoom }
import ../geometry/grid { Point, mm }
import ../geometry/plane { Segment, Vec }
import ../layout/marking { Handle }
import ../layout/pen { Symbol }
import ../rules/drawing { Part }
import ./editor

pub const most_zoom = 8.0

pub type Tool = landmark | doorway | route

pub var tool: Tool? = none

// Where the pointer or the arrow keys have got to on the sheet.
pub var cursor = Vec(1480, 1050)

// The route so far. It's on the drawing's grid, so it stays in place if the sheet is fitted again.
pub var points: List<Point> = []

var picked_up: Handle? = none

pub live handles = editor.board.handles()

// A handle is let go if the sheet changes under it.
pub live held = if @picked_up is some(handle) and @handles.has(handle) { @picked_up } else { none }

pub live paper = Vec(F64(editor.current.page().right), F64(editor.current.page().bottom))
pub live is_busy = @tool is not none or @held is not none

// The lines of what a click or a drop would make now.
pub live ghost = ghost_lines() catch _ { List<Segment>() }

fn ghost_lines() -> List<Segment> {
  if @held is some(handle) { return lines_of(editor.board.moved(handle, @cursor)) }

  match @tool else return [] {
    :landmark => lines_of(editor.board.landmark(@cursor))
    :doorway => lines_of(editor.board.doorway(@cursor))
    :route => {
      corners = @points + [editor.board.route_point(@cursor, @points.last())]
      plane.edges(([corners[0]] + corners).map(it => editor.board.on_sheet(it)), false)
    }
  }
}

fn lines_of(part: Part) -> List<Segment> {
  if part.role == :landmark { return Symbol.ring.outline(editor.board.centre_of(part)) }
  plane.edges(part.corners.map(it => editor.board.on_sheet(it)), part.is_closed)
}

// Work in progress means nothing in another drawing, or on a blank sheet.
task cancel_when_lost {
  restart on editor.replacements, editor.is_blank

  cancel()
}

pub fn cancel() { (@tool, @points, @picked_up) = (none, [], none) }

pub fn choose(chosen: Tool, zoom: Zoom) {
  cancel()
  @tool = chosen
  (middle, half) = (Vec(zoom.x * @paper.x, zoom.y * @paper.y), @paper * 0.45 / zoom.scale)
  aim(clamped(@cursor, middle - half, middle + half))
}

fn clamped(point: Vec, low: Vec, high: Vec) -> Vec {
  Vec(point.x.clamp(low.x, high.x), point.y.clamp(low.y, high.y))
}

pub fn aim(at: Vec) { @cursor = clamped(at, Vec(0, 0), @paper) }

// The place that's at a pixel, when the sheet is drawn at this size.
pub fn place_in(size: Vec, pixel: Vec) -> Vec {
  Vec(pixel.x / max(size.x, 1.0) * @paper.x, pixel.y / max(size.y, 1.0) * @paper.y)
}

// Where an event is on the sheet, if its handler's element covers just that.
pub fn place_of(pointer: PointerEvent) -> Vec {
  place_in(Vec(pointer.width, pointer.height), Vec(pointer.x, pointer.y))
}

// How far a key moves the cursor, if it's an arrow.
pub fn step_of(key: KeyEvent) -> Vec? {
  if key.ctrl or key.meta or key.alt { return none }
  way = match key.key {
    "ArrowLeft" => Vec(-1, 0)
    "ArrowRight" => Vec(1, 0)
    "ArrowUp" => Vec(0, -1)
    "ArrowDown" => Vec(0, 1)
    else => return none
  }

  way * F64(if key.shift { 10 * mm } else { 1 * mm })
}

// Pans no further than it takes to show a place on the sheet.
pub fn panned_to(at: Vec, zoom: Zoom) -> Zoom {
  (share, half) = (Vec(at.x / @paper.x, at.y / @paper.y), Vec(0.5, 0.5) / zoom.scale)
  near = clamped(Vec(zoom.x, zoom.y), share - half * 0.9, share + half * 0.9)
  middle = clamped(near, half, Vec(1, 1) - half)
  Zoom(zoom.scale, middle.x, middle.y)
}

// The frame leaves its keys to whatever has the focus inside it, so these are passed on by hand.
pub fn zoomed_by(key: KeyEvent, at: Vec, zoom: Zoom) -> Zoom? {
  if key.ctrl or key.meta or key.alt { return none }
  scale = match key.key {
    "+" | "=" => min(zoom.scale * 2.0, most_zoom)
    "-" => max(zoom.scale / 2.0, 1.0)
    "0" => 1.0
    else => return none
  }

  panned_to(at, Zoom(scale, at.x / @paper.x, at.y / @paper.y))
}

pub fn click() {
  {
    match @tool else return {
      :landmark => add(editor.board.landmark(@cursor))
      :doorway => add(editor.board.doorway(@cursor))
      :route => {
        point = editor.board.route_point(@cursor, @points.last())
        if @points.last() != point { @points.push(point) }
      }
    }
  } catch e {
    editor.explain(e)
  }
}

pub fn finish_route() {
  add(marking.route(@points)) catch e { editor.explain(e) }
}

fn add(part: Part) {
  editor.add(part)
  cancel()
}

pub fn carry(handle: Handle, to: Vec) {
  @picked_up = handle
  aim(to)
}

pub fn drop() {
  handle = copy @held else return
  cancel()
  editor.move(handle.part, editor.board.moved(handle, @cursor)) catch e { editor.explain(e) }
}
