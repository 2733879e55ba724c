// What the readers of both formats produce, and how that becomes a drawing's parts.
import ../geometry/grid { Point }
import ../geometry/plane { Vec }
import ../rules/drawing { Corners, Part, Role }

const longest_door = F64(drawing.span) / 8.0
const door_slack = F64(drawing.span) / 500.0

// A shape in its source's own units. It has a role if the source says to keep it.
pub data Shape { points: List<Vec>, is_closed: Bool, name: Text = "", role: Role? = none }

pub data Unreadable { message: Text }

pub fn check_size(shapes: [Shape]) {
  if shapes.size > drawing.max_parts {
    fail Unreadable { message: "That has over {drawing.max_parts} shapes. Try a simpler drawing." }
  }

  check_corners(shapes.sum(shape => shape.points.size))
}

pub fn check_corners(count: Int) {
  if count > drawing.max_corners {
    fail Unreadable { message: "That has too many corners and curves. Try a simpler drawing." }
  }
}

// Shapes that have no size are left out.
pub fn to_parts(shapes: [Shape]) -> List<Part> {
  claim if succeeds { result.sum(part => part.corners.size) <= drawing.max_corners }

  check_size(shapes)
  points = shapes.flat_map(shape => shape.points)
  if not points.all(point => point.length().is_finite()) {
    fail Unreadable { message: "That has a number which is too large." }
  }

  (low, high) = plane.extent(points)
  size = max(high.x - low.x, high.y - low.y)
  parts = if size > 0.0 { on_grid(shapes, low, size) } else { [] }
  if parts.is_empty() { fail Unreadable { message: "There are no shapes in that." } }
  parts.map(part => if looks_like_door(part, parts) {
    Part { ..part, role: :doorway }
  } else {
    part
  })
}

fn on_grid(shapes: [Shape], origin: Vec, size: F64) -> List<Part> {
  claim result.sum(part => part.corners.size) <= shapes.sum(shape => shape.points.size)

  var parts = List<Part>()
  for at, shape in shapes {
    invariant parts.sum(it => it.corners.size) <= shapes[..at].sum(it => it.points.size)

    parts.push(to_part(shape, origin, size) else continue)
  }

  parts
}

// A short line that lies along a room's edge would add nothing as a wall.
fn looks_like_door(part: Part, all: [Part]) -> Bool {
  [a, b] = part.points() else return false
  if part.is_kept or a.distance_to(b) > longest_door { return false }

  all.any(room => {
    room.is_closed
      and plane.edges(room.points(), true)
        .any(edge => max(edge.distance_to(a), edge.distance_to(b)) < door_slack)
  })
}

fn to_part(shape: Shape, origin: Vec, size: F64) -> Part? {
  claim if result is some(part) { part.corners.size <= shape.points.size }

  var corners = List<Point>()
  for point in shape.points {
    corner = ((point - origin) / size * F64(drawing.span)).point()
    if corners.last() != corner { corners.push(corner) }
  }

  comes_back = corners.size > 2 and corners.first() == corners.last()
  if comes_back { corners.truncate(corners.size - 1) }
  is_closed = (shape.is_closed or comes_back) and corners.size > 2
  Part {
    corners: try Corners.of(corners),
    is_closed,
    name: shape.name,
    role: role_for(shape.role else :area, is_closed),
    is_kept: shape.role is not none,
  }
}

fn role_for(wanted: Role, is_closed: Bool) -> Role {
  if wanted == :area and not is_closed { :wall } else { wanted }
}
