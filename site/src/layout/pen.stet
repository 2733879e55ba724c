// How each kind of line feels. Like braille, none of this changes with the drawing's scale.
import ../geometry/plane { Segment, Vec }
import ../rules/drawing { Role }
import ../rules/sheet { Stroke }

const dash_length = 35.0
const dash_period = 75.0
const symbol_radius = 35.0

pub table width(role: Role) -> Int {
  :area or :landmark => 10
  :wall              => 16
  :route             => 18
  :doorway           => 0
}

pub fn stroke(line: Segment, thickness: Int) -> Stroke {
  Stroke { from: line.from.point(), to: line.to.point(), width: thickness }
}

// The line down a stroke's middle.
pub fn line_of(drawn: Stroke) -> Segment { Segment(Vec.of(drawn.from), Vec.of(drawn.to)) }

pub fn strokes(lines: [Segment], role: Role) -> List<Stroke> {
  pieces: List<Segment> = if role == :route { dashed(lines) } else { copy lines }
  pieces.map(line => stroke(line, width(role)))
}

// The rhythm carries on round corners, so that a curve of many short lines is dashed too.
fn dashed(lines: [Segment]) -> List<Segment> {
  var dashes = List<Segment>(), travelled = 0.0
  for line in lines {
    length = line.length()
    var start = -travelled.floor_mod(dash_period)
    while start < length {
      (from, to) = (max(start, 0.0), min(start + dash_length, length))
      if from < to { dashes.push(line.part(from / length, to / length)) }
      start += dash_period
    }

    travelled += length
  }

  dashes
}

// A landmark is drawn as one of these, whatever its real shape.
pub type Symbol = ring | triangle | cross | square

pub fn Symbol.outline(self, centre: Vec) -> List<Segment> {
  radius = Vec(symbol_radius, symbol_radius)
  match self {
    :ring => plane.edges(plane.ring(centre, radius, corners: 20), true)
    :triangle => plane.edges(plane.ring(centre + Vec(0.0, 10.0), radius * 1.25, corners: 3), true)
    :square => plane.edges(plane.rectangle(centre - radius * 0.9, radius * 1.8), true)
    :cross => [radius, radius.turned()].map(arm => Segment(centre - arm * 0.9, centre + arm * 0.9))
  }
}
