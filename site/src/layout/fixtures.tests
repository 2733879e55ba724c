import ../formats/shape_list
import ../formats/shapes
import ../geometry/plane { Vec }
import ../rules/drawing { Drawing }
import ./features { Feature }
import ./plan { Plan }
import ./warnings

// These fill the width of wide A4, so each of their units is a millimetre on the sheet.
pub const rooms = "area rect 0 0 130 120 Office\narea rect 130 0 129 120 Gym"
pub const thick_walled_rooms = "area rect 0 0 128 120 Office\narea rect 131 0 128 120 Gym"

pub const numbered_rooms =
  "area rect 0 0 86 120 101\narea rect 86 0 86 120 Room 12\narea rect 172 0 87 120 Gym"

// Room 102 is too narrow for its number, and no bare paper is within reach of it.
pub const hemmed_in_room = """
  area rect 0 0 259 45 Gym
  area rect 0 45 120 30 Room 101
  area rect 120 45 20 30 Room 102
  area rect 140 45 119 30 Room 103
  area rect 0 75 259 45 Hall
  """

// Where those rooms' top left corner is on the sheet, under a title of one line.
pub const origin = Vec(190, 515)

pub fn on_sheet(x: F64, y: F64) -> Vec { origin + Vec(x, y) * 10.0 }

// A place on the sheet, in those rooms' units.
pub fn in_rooms(at: Vec) -> (Int, Int) {
  point = ((at - origin) / 10.0).point()
  (point.x, point.y)
}

pub fn drawing_of(lines: [Str]) -> Drawing {
  Drawing { title: "Test", parts: shapes.to_parts(shape_list.read(lines.join("\n"))) }
}

pub fn messages(source: Drawing) -> List<Text> {
  warnings.find(source, Plan(source)).map(it => it.message)
}

// Lays shapes out where they're written, taking their numbers as millimetres.
pub fn in_millimetres(lines: [Str]) -> List<Feature> {
  points = shape_list.read(lines.join("\n")).flat_map(shape => shape.points)
  var frame = plane.bounds_of(points.map(point => point * 10.0))

  // A frame with no width or no height would shrink a straight line to a point.
  frame.right = max(frame.right, frame.left + 1)
  frame.bottom = max(frame.bottom, frame.top + 1)
  features.arrange(drawing_of(lines), frame)
}
