// What's being added to the sheet, or moved on it. The drawing doesn't change until that's done.
import extra/zoomable { Zoom }
import ../geometry/grid { Point }
import ../geometry/plane { Segment, Vec }
import ../layout/marking { Handle }
import ../layout/pen { Symbol }
import ../rules/drawing { Part }
import ./editor
import ./viewport

pub type Tool = landmark | doorway | route

pub var tool: Tool? = none

// Where the pointer or the arrow keys have got to on the sheet.
pub var cursor = Vec(1480, 1050)

// The route so far. It's on the drawing's grid, so it stays in place if the sheet is fitted again.
pub var points: List<Point> = []

var picked_up: Handle? = none

pub live handles = editor.board.handles()

// A handle is let go if the sheet changes under it.
pub live held = if @picked_up is some(handle) and @handles.has(handle) { @picked_up } else { none }

pub live is_busy = @tool is not none or @held is not none

// The lines of what a click or a drop would make now.
pub live ghost = ghost_lines() catch _ { List<Segment>() }

fn ghost_lines() -> List<Segment> {
  if @held is some(handle) { return lines_of(editor.board.moved(handle, @cursor)) }

  match @tool else return [] {
    :landmark => lines_of(editor.board.landmark(@cursor))
    :doorway => lines_of(editor.board.doorway(@cursor))
    :route => {
      corners = @points + [editor.board.route_point(@cursor, @points.last())]
      plane.edges(([corners[0]] + corners).map(it => editor.board.on_sheet(it)), false)
    }
  }
}

fn lines_of(part: Part) -> List<Segment> {
  if part.role == :landmark { return Symbol.ring.outline(editor.board.centre_of(part)) }
  plane.edges(part.corners.map(it => editor.board.on_sheet(it)), part.is_closed)
}

// Work in progress means nothing in another drawing, or on a blank sheet.
task cancel_when_lost {
  restart on editor.replacements, editor.is_blank

  cancel()
}

pub fn cancel() { (@tool, @points, @picked_up) = (none, [], none) }

pub fn choose(chosen: Tool, zoom: Zoom) {
  cancel()
  @tool = chosen
  aim(viewport.in_view(@cursor, zoom))
}

pub fn aim(at: Vec) { @cursor = viewport.on_paper(at) }

pub fn click() {
  {
    match @tool else return {
      :landmark => add(editor.board.landmark(@cursor))
      :doorway => add(editor.board.doorway(@cursor))
      :route => {
        point = editor.board.route_point(@cursor, @points.last())
        if @points.last() != point { @points.push(point) }
      }
    }
  } catch e {
    editor.explain(e)
  }
}

pub fn finish_route() {
  add(marking.route(@points)) catch e { editor.explain(e) }
}

fn add(part: Part) {
  editor.add(part)
  cancel()
}

pub fn carry(handle: Handle, to: Vec) {
  @picked_up = handle
  aim(to)
}

pub fn drop() {
  handle = copy @held else return
  cancel()
  editor.move(handle.part, editor.board.moved(handle, @cursor)) catch e { editor.explain(e) }
}
