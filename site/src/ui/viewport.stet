// Works out which part of the sheet is in view, and where the pointer and the keys lead on it.
import extra/zoomable { Zoom }
import ../geometry/grid { mm }
import ../geometry/plane { Vec }
import ./editor

pub const most_zoom = 8.0

pub live paper = Vec(F64(editor.current.page().right), F64(editor.current.page().bottom))

fn clamped(point: Vec, low: Vec, high: Vec) -> Vec {
  Vec(point.x.clamp(low.x, high.x), point.y.clamp(low.y, high.y))
}

// The nearest place that's on the paper.
pub fn on_paper(at: Vec) -> Vec { clamped(at, Vec(0, 0), @paper) }

// The nearest place that's well within the view.
pub fn in_view(at: Vec, zoom: Zoom) -> Vec {
  (middle, half) = (Vec(zoom.x * @paper.x, zoom.y * @paper.y), @paper * 0.45 / zoom.scale)
  clamped(at, middle - half, middle + half)
}

// The place that's at a pixel, when the sheet is drawn at this size.
pub fn place_in(size: Vec, pixel: Vec) -> Vec {
  Vec(pixel.x / max(size.x, 1.0) * @paper.x, pixel.y / max(size.y, 1.0) * @paper.y)
}

// Where an event is on the sheet, if its handler's element covers just that.
pub fn place_of(pointer: PointerEvent) -> Vec {
  place_in(Vec(pointer.width, pointer.height), Vec(pointer.x, pointer.y))
}

// Pans no further than it takes to show a place on the sheet.
pub fn panned_to(at: Vec, zoom: Zoom) -> Zoom {
  (share, half) = (Vec(at.x / @paper.x, at.y / @paper.y), Vec(0.5, 0.5) / zoom.scale)
  near = clamped(Vec(zoom.x, zoom.y), share - half * 0.9, share + half * 0.9)
  middle = clamped(near, half, Vec(1, 1) - half)
  Zoom(zoom.scale, middle.x, middle.y)
}

// The view after an arrow or a zoom key, and the place that an arrow has led to.
pub data Steering { zoom: Zoom, to: Vec? = none }

// What a key does from a place, if it's one of those. The frame leaves its zoom keys to whatever
// has the focus inside it, so they're followed here by hand.
pub fn steered(key: KeyEvent, at: Vec, zoom: Zoom) -> Steering? {
  if key.ctrl or key.meta or key.alt { return none }
  if step_of(key) is some(step) {
    to = on_paper(at + step)
    return Steering { zoom: panned_to(to, zoom), to }
  }

  scale = try scale_after(key, zoom.scale)
  Steering { zoom: panned_to(at, Zoom(scale, at.x / @paper.x, at.y / @paper.y)) }
}

fn step_of(key: KeyEvent) -> Vec? {
  way = match key.key {
    "ArrowLeft" => Vec(-1, 0)
    "ArrowRight" => Vec(1, 0)
    "ArrowUp" => Vec(0, -1)
    "ArrowDown" => Vec(0, 1)
    else => return none
  }

  way * F64(if key.shift { 10 * mm } else { 1 * mm })
}

fn scale_after(key: KeyEvent, scale: F64) -> F64? {
  match key.key {
    "+" | "=" => min(scale * 2.0, most_zoom)
    "-" => max(scale / 2.0, 1.0)
    "0" => 1.0
    else => none
  }
}
