// A handle on each movable part, to drag or to move by the arrow keys.
import page
import extra/gestures
import extra/zoomable { Zoom }
import ../geometry/grid { mm }
import ../geometry/plane { Vec }
import ../layout/marking { Handle }
import ./editor
import ./markup
import ./tools { Ghost }
import ./viewport

// A traced route has too many points to give each a dot, so its dots are at least this far apart.
const dot_gap = F64(2 * mm)

// A press picks up a point that has no dot if it's within this many pixels.
const grab_reach = 8.0

var current: Handle? = none

// The points on each side of the current one have dots too, so that Tab reaches them all.
live dotted = with_dots(markup.handles, @current)

fn with_dots(all: [Handle], focused: Handle?) -> List<Handle> {
  var found = List<Handle>(), spaced: Handle? = none
  for handle in all {
    if spaced is some(last)
        and last.part == handle.part
        and last.at.distance_to(handle.at) < dot_gap {
      if is_beside(handle, focused else continue) { found.push(handle) }
    } else {
      found.push(handle)
      spaced = handle
    }
  }

  found
}

fn is_beside(a: Handle, b: Handle) -> Bool { a.part == b.part and (a.corner - b.corner).abs() <= 1 }

fn id_of(handle: Handle) -> HtmlName { "handle-{handle.part}-{handle.corner}" }

fn is_on_route(handle: Handle) -> Bool { editor.current.parts[handle.part].role == :route }

fn label_of(handle: Handle) -> Text {
  name = editor.current.describe(handle.part)
  if is_on_route(handle) { "Move point {handle.corner + 1} of {name}" } else { "Move {name}" }
}

// The handles that share the nearest place, as a route's end does with its landmark.
fn stack_at(place: Vec) -> List<Handle> {
  nearest = markup.handles.min_by(it => it.at.distance_to(place)) else return []
  markup.handles
    .filter(it => it.at.distance_to(nearest.at) < 5.0)
    .sorted_by(it => (is_on_route(it), it.at.distance_to(place)))
}

fn choose(handle: Handle) {
  editor.select([handle.part])
  @current = handle
  Window.focus(id_of(handle))
}

data Press {
  handle: Handle,

  // If `handle` was lit already, a click goes on to this, which is another part's in the same
  // place.
  next: Handle?,

  // The view at the time, and the sheet's box in pixels from the corner of the DragArea.
  zoom: Zoom,
  corner: Vec,
  size: Vec,
}

var pointers = gestures.Pointers.new()
var pressed: Press? = none

fn press(pointer: PointerEvent, zoom: Zoom) {
  if pointer.button != 0 { return }

  // A second finger means a pinch, and not a drag.
  @pointers.press(pointer)
  if @pointers.count() > 1 { return give_up() }

  markup.drop()
  place = viewport.place_of(pointer)
  stack = stack_at(place)
  lit = stack.first_where(it => editor.selected == [it.part])
  handle = lit else stack.first() else return
  pixels_away = handle.at.distance_to(place) * pointer.width / viewport.paper.x
  if pointer.target_is_self and pixels_away > grab_reach { return }

  next = stack.first_where(it => it.part > handle.part) else stack.min_by(it => it.part) else return
  area = page.rect("#drag-area") else panic("the handles are in a DragArea")
  @pressed = Press {
    handle,
    next: if lit is none { none } else { next },
    zoom,
    corner: Vec(pointer.client_x - pointer.x - area.x, pointer.client_y - pointer.y - area.y),
    size: Vec(pointer.width, pointer.height),
  }

  choose(handle)
}

fn lift(pointer: PointerEvent) {
  is_click = @pointers.lift(pointer)
  next = copy (@pressed else return).next
  @pressed = none
  markup.drop()
  if is_click and next is some(other) { choose(other) }
}

fn give_up() {
  @pressed = none
  if markup.held is not none { markup.cancel() }
}

// This goes round the zoomable frame, which takes over every pointer that's pressed in it.
pub view DragArea(edit zoom: Zoom, children: view()) {
  fn drag(pointer: PointerEvent) {
    has_moved = @pointers.move(pointer) is not none
    Press { handle, zoom: steady, corner, size, .. } = copy @pressed else return

    // The frame has just panned, and the sheet has to stay still under the handle.
    @zoom = steady
    if has_moved {
      markup.carry(handle, viewport.place_in(size, Vec(pointer.x, pointer.y) - corner))
    }
  }

  <div
    id="drag-area"
    on.pointermove={drag(event)}
    on.pointerup={lift(event)}
    on.pointercancel={
      @pointers.cancel(event)
      give_up()
    }
  >
    children()
  </div>
}

pub view Handles(edit zoom: Zoom) {
  fn press_key(key: KeyEvent, handle: Handle) {
    at = if markup.held is none { handle.at } else { markup.cursor }
    if viewport.steered(key, at, @zoom) is some(steering) {
      if steering.to is some(to) { markup.carry(handle, to) }
      @zoom = steering.zoom
    } else if key.key is "Enter" | " " {
      markup.drop()
    } else if key.key == "Escape" {
      give_up()
    } else if key.key is "Delete" | "Backspace" and not key.repeat {
      give_up()
      editor.delete(handle.part)
    } else {
      return
    }

    key.prevent_default()
    key.stop_propagation()
  }

  fn focus(handle: Handle) {
    editor.select([handle.part])
    @current = handle
    if @pressed is none { @zoom = viewport.panned_to(handle.at, @zoom) }
  }

  <div
    class="handles"
    style.font-size="{16.0 / @zoom.scale}px"
    on.pointerdown={press(event, @zoom)}
  >
    for handle in @dotted key (handle.part, handle.corner) {
      <button
        id={id_of(handle)}
        class="plain"
        class.lit={editor.selected == [handle.part]}
        style.left="{100.0 * handle.at.x / viewport.paper.x}%"
        style.top="{100.0 * handle.at.y / viewport.paper.y}%"
        aria-label={label_of(handle)}
        aria-describedby="sheet-hint"
        on.mousedown={event.prevent_default()}
        on.focus={focus(handle)}
        on.blur={markup.drop()}
        on.keydown={press_key(event, handle)}
      ></button>
    }
    if markup.held is not none { <Ghost/> }
  </div>
}
