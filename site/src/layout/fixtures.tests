import ../formats/shape_list
import ../formats/shapes
import ../geometry/plane
import ../rules/drawing { Drawing }
import ./features { Feature }

pub fn drawing_of(lines: [Str]) -> Drawing {
  Drawing { title: "Test", parts: shapes.to_parts(shape_list.read(lines.join("\n"))) }
}

// Lays shapes out where they're written, taking their numbers as millimetres.
pub fn in_millimetres(lines: [Str]) -> List<Feature> {
  points = shape_list.read(lines.join("\n")).flat_map(shape => shape.points)
  features.arrange(drawing_of(lines), plane.bounds_of(points.map(point => point * 10.0)))
}
