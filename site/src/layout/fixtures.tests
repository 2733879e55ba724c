import ../formats/shape_list
import ../formats/shapes
import ../geometry/plane
import ../rules/drawing { Drawing }
import ./features { Feature }

pub fn drawing_of(lines: [Str]) -> Drawing {
  Drawing { title: "Test", parts: shapes.to_parts(shape_list.read(lines.join("\n"))) }
}

// Lays shapes out where they're written, taking their numbers as millimetres.
pub fn in_millimetres(lines: [Str]) -> List<Feature> {
  points = shape_list.read(lines.join("\n")).flat_map(shape => shape.points)
  var frame = plane.bounds_of(points.map(point => point * 10.0))

  // A frame with no width or no height would shrink a straight line to a point.
  frame.right = max(frame.right, frame.left + 1)
  frame.bottom = max(frame.bottom, frame.top + 1)
  features.arrange(drawing_of(lines), frame)
}
