// Turns a place on the sheet into a landmark, a doorway or a point of a route.
import ../geometry/band { Band }
import ../geometry/grid { Point, mm }
import ../geometry/plane { Segment, Vec }
import ../rules/drawing { Corners, Drawing, Part, Refused, Role }
import ./crossings { Crossing }
import ./plan { Plan }

// Lengths on the sheet are only good to half of its unit.
const rounding = 0.5

// A click goes to a wall or a centre that's this near.
const snap_reach = F64(5 * mm) + rounding

const straightened_slope = (10.0).to_radians().tan()

// This is its size in the original drawing. On the sheet it's a symbol, like any other landmark.
const landmark_radius = F64(2 * mm)

// A drawing, and the sheet that's been made from it.
pub data Board { source: read Drawing, layout: read Plan }

fn Board.spacing(self) -> F64 { F64(@source.finger_spacing * mm) }

pub fn Board.on_sheet(self, corner: Point) -> Vec { @layout.fit.to_sheet(Vec.of(corner)) }

fn Board.corner_at(self, place: Vec) -> Point { @layout.fit.to_drawing(place).point() }

// Where the middle of a part is on the sheet.
pub fn Board.centre_of(self, part: Part) -> Vec {
  @layout.fit.to_sheet(plane.centre_of(plane.bounds_of(part.points())))
}

fn corners_of(points: List<Point>) -> Corners {
  Corners.of(points) else fail Refused { message: "That's too far from the rest of the plan." }
}

fn new_part(role: Role, points: List<Point>) -> Part {
  Part { corners: corners_of(points), is_closed: role == :landmark, name: "", role, is_kept: true }
}

pub fn Board.landmark(self, click: Vec) -> Part {
  radius = max(landmark_radius / @layout.fit.factor, 1.0)
  ring = plane.ring(Vec.of(@corner_at(click)), Vec(radius, radius), corners: 8)
  new_part(:landmark, ring.map(it => it.point()))
}

pub fn Board.doorway(self, click: Vec) -> Part { @doorway_near(click, @door_length()) }

pub fn Board.doorway_for(self, crossing: Crossing) -> Part {
  centre = crossing.edge.nearest_to(Vec.of(crossing.at))
  @doorway_at(centre, crossing.edge.direction(), @door_length())
}

fn Board.door_length(self) -> F64 { 2.0 * @spacing() + F64(4 * mm) }

fn Board.doorway_near(self, click: Vec, length: F64) -> Part {
  wall = @stretch_near(click) else fail Refused {
    message: "A doorway has to be within 5 mm of a kept wall or an area's edge.",
  }

  margin = min(@spacing() + length / 2.0, wall.length() / 2.0)
  way_along = (click - wall.from).dot(wall.direction()).clamp(margin, wall.length() - margin)
  @doorway_at(wall.from + wall.direction() * way_along, wall.direction(), length)
}

// Where a room shares part of a hall's long wall, this is the room's part, which ends at its
// corners.
fn Board.stretch_near(self, click: Vec) -> Segment? {
  @layout.features
    .filter(it => it.has_walls())
    .flat_map(wall => plane.straight_stretches(wall.outline, rounding))
    .filter(it => it.distance_to(click) <= snap_reach)
    .min_by(it => (it.distance_to(click).round(), it.length()))
}

fn Board.doorway_at(self, centre: Vec, direction: Vec, length: F64) -> Part {
  arm = direction * length / 2.0
  door = new_part(:doorway, [@corner_at(centre - arm), @corner_at(centre + arm)])
  Part { ..door, reach: ((@spacing() + rounding) / @layout.fit.factor).round().to_int_clamped(0) }
}

// Where a click puts a point of a route.
pub fn Board.route_point(self, click: Vec, previous: Point?) -> Point {
  nearest = @source.parts
    .filter(it => it.is_kept and it.role is :landmark | :doorway)
    .map(it => @centre_of(it))
    .min_by(it => it.distance_to(click))
  if nearest is some(centre) and centre.distance_to(click) <= snap_reach {
    return @corner_at(centre)
  }

  corner = @corner_at(click)
  start = previous else return corner
  (across, down) = (F64(corner.x - start.x).abs(), F64(corner.y - start.y).abs())
  if down <= across * straightened_slope { return Point { ..corner, y: start.y } }
  if across <= down * straightened_slope { return Point { ..corner, x: start.x } }
  corner
}

pub fn route(points: [Point]) -> Part {
  if points.all(it => it == points[0]) {
    fail Refused { message: "A route needs at least two points." }
  }

  new_part(:route, points)
}

// A place where a part can be picked up: its centre, or else one corner of a route.
pub data Handle { part: Int, corner: Int, at: Vec }

pub fn Board.handles(self) -> List<Handle> {
  var found = List<Handle>()
  for index, part in @source.parts {
    if not part.is_kept or not part.is_movable() { continue }
    places: List<Vec> = if part.role == :route {
      part.corners.map(it => @on_sheet(it))
    } else {
      [@centre_of(part)]
    }

    for corner, at in places { found.push(Handle { part: index, corner, at }) }
  }

  found
}

// What a part would become if its handle were let go at this place.
pub fn Board.moved(self, handle: Handle, to: Vec) -> Part {
  part = @source.parts[handle.part]
  match part.role {
    :landmark => {
      step = ((to - handle.at) / @layout.fit.factor).point()
      corners = part.corners.map(it => Point { x: it.x + step.x, y: it.y + step.y })
      Part { ..part, corners: corners_of(corners) }
    }
    :doorway => {
      length = Band.covering(plane.edges(part.points(), part.is_closed)).length()
      @doorway_near(to, length * @layout.fit.factor)
    }
    :route => {
      previous = if handle.corner > 0 {
        part.corners.get(handle.corner - 1)
      } else if part.is_closed {
        part.corners.last()
      } else {
        none
      }

      var points: List<Point> = copy part.corners
      points[handle.corner] = @route_point(to, previous)
      Part { ..part, corners: route(points).corners }
    }
    :area | :wall => panic("rooms and walls have no handles")
  }
}
