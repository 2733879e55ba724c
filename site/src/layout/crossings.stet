// Finds where a route passes through a wall. It follows the route's whole line, so a wall that's
// between two dashes or under a symbol counts too.
import ../geometry/grid { Point, mm }
import ../geometry/plane { Segment, Vec }
import ./features { Feature }

// A route may end this far past a wall. The half is for rounding.
const overshoot = F64(1 * mm) + 0.5

// A route that's this near a wall's line is on it, and on neither side.
const touch = 3.0

// A route is moved by this hair, at an angle that no wall has. Then it never bends just on a wall,
// or goes just through a corner, and each meeting is a plain crossing of two lines.
const nudge = Vec(0.001414213562, 0.001732050808)

// `edge` is the line of the wall that's crossed, and `progress` puts a route's crossings in order.
pub data Crossing { at: Point, wall: Int, edge: Segment, progress: (Int, F64) }

// A route's crossings, from its start. One that's within `spacing` of a listed one is left out.
pub fn along(route: Feature, all: [Feature], spacing: Int) -> List<Crossing> {
  claim every wall in all {
    if wall.has_walls() {
      every crossing in through(route, wall) { is_listed(crossing, result, spacing) }
    }
  }

  found = all.filter(it => it.has_walls()).flat_map(wall => through(route, wall))
  spaced_out(found, spacing)
}

fn spaced_out(found: [Crossing], spacing: Int) -> List<Crossing> {
  claim every crossing in found { is_listed(crossing, result, spacing) }
  claim every crossing in result {
    any it in found { identical(it, crossing) }
  }

  claim every later in 0..result.size {
    every earlier in 0..later { not result[earlier].at.is_within(spacing, result[later].at) }
  }

  var listed = List<Crossing>()
  for crossing in found.sorted_by(it => it.progress) {
    if not listed.any(it => it.at.is_within(spacing, crossing.at)) { listed.push(crossing) }
  }

  listed
}

pub spec fn is_listed(crossing: Crossing, listed: [Crossing], spacing: Int) -> Bool {
  any it in listed { it.at.is_within(spacing, crossing.at) }
}

// Where a route goes from one side of a wall to the other, and no doorway has taken the ink away.
pub fn through(route: Feature, wall: Feature) -> List<Crossing> {
  if route.bounds.is_apart_from(wall.bounds.grown(wall.width())) { return [] }

  corners = ([route.outline[0].from] + route.outline.map(leg => leg.to)).map(it => it + nudge)
  pair = RouteAtWall { corners, is_loop: route.is_loop(), wall }
  pair.without_ends(pair.without_touches(pair.meetings()))
    .filter(it => wall.lines.any(line => line.distance_to(it.at) <= F64(wall.width()) / 2.0))
    .map(it => Crossing {
      at: it.at.point(),
      wall: wall.part,
      edge: it.edge,
      progress: it.progress,
    })
}

// A route's corners, and the wall that it's being checked against.
type RouteAtWall { corners: List<Vec>, is_loop: Bool, wall: read Feature }

// `progress` is the route's leg and the way along that, and `round` is the way along the wall.
type Meeting { at: Vec, edge: Segment, progress: (Int, F64), round: F64 }

fn RouteAtWall.meetings(self) -> List<Meeting> {
  legs = plane.edges(@corners, false)
  var found = List<Meeting>(), start = 0.0
  for edge in with_round_ends(@wall) {
    for index, leg in legs {
      at = edge.crossing_with(leg) else continue
      progress = (index, leg.from.distance_to(at))
      found.push(Meeting { at, edge, progress, round: start + edge.from.distance_to(at) })
    }

    start += edge.length()
  }

  found.sorted_by(it => it.progress)
}

// A wall's ink reaches past its ends, so no route slips between two walls that seem to join.
fn with_round_ends(wall: Feature) -> List<Segment> {
  var edges = copy wall.outline
  if wall.is_loop() { return edges }

  (last, extra) = (edges.size - 1, F64(wall.width()) / 2.0)
  edges[0].from = edges[0].from - wall.outline[0].direction() * extra
  edges[last].to = edges[last].to + wall.outline[last].direction() * extra
  edges
}

// A route that only touches a wall may meet it twice, going in and coming back out.
fn RouteAtWall.without_touches(self, meetings: [Meeting]) -> List<Meeting> {
  var kept = List<Meeting>()
  for meeting in meetings {
    if kept.last() is some(last) and @is_touch(last, meeting, @between(last, meeting)) {
      _ = kept.pop()
    } else {
      kept.push(meeting)
    }
  }

  if @is_loop and kept is [first, .., last] {
    if @is_touch(last, first, @after(last) + @before(first)) { return kept[1..kept.size - 1] }
  }

  kept
}

// The way through both faces of a very thin wall is on it too, but is shorter than the way round.
fn RouteAtWall.is_touch(self, one: Meeting, other: Meeting, way: [Vec]) -> Bool {
  if not @is_on_wall(way) { return false }

  lap: F64? = if @wall.is_loop() { @wall.outline.sum(edge => edge.length()) } else { none }
  round = plane.way_between(one.round, other.round, lap)
  round <= plane.edges(way, false).sum(line => line.length()) + 2.0 * touch
}

fn RouteAtWall.is_on_wall(self, way: [Vec]) -> Bool {
  plane.edges(way, false).all(line => {
    @is_near_wall(line.at(0.5), touch)
      and line.samples(F64(1 * mm)).all(point => @is_near_wall(point, touch))
  })
}

fn RouteAtWall.is_near_wall(self, point: Vec, reach: F64) -> Bool {
  @wall.outline.any(edge => edge.distance_to(point) <= reach)
}

// A route that starts or ends on a wall, or only just past it, hasn't crossed it there.
fn RouteAtWall.without_ends(self, meetings: [Meeting]) -> List<Meeting> {
  if @is_loop { return meetings }

  var first = 0, end = meetings.size
  while first < end and @is_stub(meetings[first], @before(meetings[first])) { first += 1 }
  while first < end and @is_stub(meetings[end - 1], @after(meetings[end - 1])) { end -= 1 }

  meetings[first..end]
}

fn RouteAtWall.is_stub(self, meeting: Meeting, way: [Vec]) -> Bool {
  @is_on_wall(way)
    or way.all(it => meeting.edge.offset_of(it) <= overshoot and @is_near_wall(it, overshoot))
}

fn RouteAtWall.before(self, meeting: Meeting) -> List<Vec> {
  @corners[..meeting.progress.0 + 1] + [meeting.at]
}

fn RouteAtWall.after(self, meeting: Meeting) -> List<Vec> {
  [meeting.at] + @corners[meeting.progress.0 + 1..]
}

fn RouteAtWall.between(self, one: Meeting, other: Meeting) -> List<Vec> {
  [one.at] + @corners[one.progress.0 + 1..other.progress.0 + 1] + [other.at]
}
