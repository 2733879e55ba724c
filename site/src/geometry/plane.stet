// Geometry in floating point, for measuring and for proposing where things might go.
import ./grid { Point, Rect }

pub data Vec { x: F64, y: F64 }
pub Vec is vector

pub fn Vec.new(x: F64, y: F64) -> Vec { Vec { x, y } }

pub fn Vec.of(point: Point) -> Vec { Vec(F64(point.x), F64(point.y)) }

// The vector of length 1 that's this many radians clockwise from the right.
pub fn Vec.toward(angle: F64) -> Vec { Vec(angle.cos(), angle.sin()) }

pub fn Vec.point(self) -> Point {
  Point { x: @x.round().to_int_clamped(), y: @y.round().to_int_clamped() }
}

pub fn Vec.dot(self, other: Vec) -> F64 { @x * other.x + @y * other.y }

pub fn Vec.length(self) -> F64 { @dot(self).sqrt() }

pub fn Vec.distance_to(self, other: Vec) -> F64 { (self - other).length() }

// The same vector, turned by a right angle.
pub fn Vec.turned(self) -> Vec { Vec(-@y, @x) }

pub const full_turn = (360.0).to_radians()

// The corners of a regular polygon, from the top. With enough of them, it's an ellipse.
pub fn ring(centre: Vec, radius: Vec, corners: Int = 36) -> List<Vec> {
  List.filled_by(corners, corner => {
    way = Vec.toward(full_turn * (F64(corner) / F64(corners) - 0.25))
    centre + Vec(way.x * radius.x, way.y * radius.y)
  })
}

pub fn rectangle(at: Vec, size: Vec) -> List<Vec> {
  [at, at + Vec(size.x, 0.0), at + size, at + Vec(0.0, size.y)]
}

// The top left and bottom right corners of the box round some points.
pub fn extent(points: [Vec]) -> (Vec, Vec) {
  var low = points.first() else Vec(0.0, 0.0)
  var high = low
  for point in points {
    low = Vec(min(low.x, point.x), min(low.y, point.y))
    high = Vec(max(high.x, point.x), max(high.y, point.y))
  }

  (low, high)
}

pub fn bounds_of(points: [Vec]) -> Rect {
  (low, high) = extent(points)
  (first, last) = (low.point(), high.point())
  Rect { left: first.x, top: first.y, right: last.x, bottom: last.y }
}

pub fn centre_of(rect: Rect) -> Vec {
  Vec(F64(rect.left + rect.right), F64(rect.top + rect.bottom)) / 2.0
}

pub data Segment { from: Vec, to: Vec }

pub fn Segment.new(from: Vec, to: Vec) -> Segment { Segment { from, to } }

pub fn Segment.length(self) -> F64 { @from.distance_to(@to) }

pub fn Segment.at(self, fraction: F64) -> Vec { @from + (@to - @from) * fraction }

pub fn Segment.part(self, start: F64, end: F64) -> Segment { Segment(@at(start), @at(end)) }

pub fn Segment.shifted(self, shift: Vec) -> Segment { Segment(@from + shift, @to + shift) }

// A segment of no length is taken to point right.
pub fn Segment.direction(self) -> Vec {
  if @from == @to { Vec(1.0, 0.0) } else { (@to - @from) / @length() }
}

pub fn Segment.nearest_to(self, point: Vec) -> Vec {
  if @from == @to { return @from }
  along = @to - @from
  @at(((point - @from).dot(along) / along.dot(along)).clamp(0.0, 1.0))
}

pub fn Segment.distance_to(self, point: Vec) -> F64 { @nearest_to(point).distance_to(point) }

// How far a point is to one side, as if the segment ran on both ways.
pub fn Segment.offset_of(self, point: Vec) -> F64 {
  (point - @from).dot(@direction().turned()).abs()
}

fn Segment.separates(self, other: Segment) -> Bool {
  across = (@to - @from).turned()
  (other.from - @from).dot(across) * (other.to - @from).dot(across) < 0.0
}

pub fn Segment.gap_to(self, other: Segment) -> F64 {
  if @separates(other) and other.separates(self) { return 0.0 }
  to_its_ends = min(@distance_to(other.from), @distance_to(other.to))
  min(to_its_ends, min(other.distance_to(@from), other.distance_to(@to)))
}

// Evenly spaced points that are at most `step` apart, with one at each end.
pub fn Segment.samples(self, step: F64) -> List<Vec> {
  count = (@length() / step).ceil().to_int_clamped(1)
  List.filled_by(count + 1, index => @at(F64(index) / F64(count)))
}

pub fn edges(points: [Vec], is_closed: Bool) -> List<Segment> {
  count = if is_closed { points.size } else { points.size - 1 }
  List.filled_by(count, index => Segment(points[index], points[(index + 1) % points.size]))
}

// How far apart two places on a line are, given how far along it each is. If the line is a loop,
// `lap` is its length, and this is the shorter way round.
pub fn way_between(one: F64, other: F64, lap: F64?) -> F64 {
  direct = (one - other).abs()
  if lap is some(length) { min(direct, length - direct) } else { direct }
}

// Where a segment passes through this height, if it does.
fn Segment.x_at(self, y: F64) -> F64? {
  if (@from.y > y) == (@to.y > y) { return none }
  @at((y - @from.y) / (@to.y - @from.y)).x
}

// A point is inside if a ray from it crosses the outline an odd number of times.
pub fn encloses(outline: [Segment], point: Vec) -> Bool {
  outline.count(edge => edge.x_at(point.y) is some(x) and point.x < x) % 2 == 1
}

// Whether one outline stays inside another. It may run along that one's edge, give or take `slack`.
pub fn lies_within(inner: [Segment], outer: [Segment], slack: F64) -> Bool {
  // Only the edges that are level with a run of lines matter to it, and those are usually few.
  inner.chunks(64).all(run => {
    (low, high) = extent(run.flat_map(line => [line.from, line.to]))
    level = outer.filter(edge => {
      max(edge.from.y, edge.to.y) >= low.y - slack and min(edge.from.y, edge.to.y) <= high.y + slack
    })

    near = level.filter(edge => {
      max(edge.from.x, edge.to.x) >= low.x - slack and min(edge.from.x, edge.to.x) <= high.x + slack
    })

    run.flat_map(line => line.cut_by(near, slack)).map(piece => piece.at(0.5)).all(middle => {
      encloses(level, middle) or near.any(edge => edge.distance_to(middle) <= slack)
    })
  })
}

// Each of these pieces is wholly inside the outline, or wholly outside it.
fn Segment.cut_by(self, outline: [Segment], slack: F64) -> List<Segment> {
  meetings = outline.filter_map(edge => @meeting_with(edge, slack))
  edges([@from] + meetings.sorted_by(it => it.distance_to(@from)) + [@to], false)
}

// Where another segment starts on this one, or else crosses it.
fn Segment.meeting_with(self, other: Segment, slack: F64) -> Vec? {
  if @distance_to(other.from) <= slack { return @nearest_to(other.from) }
  @crossing_with(other)
}

// Where two segments cross, if each has an end on either side of the other.
pub fn Segment.crossing_with(self, other: Segment) -> Vec? {
  if not (@separates(other) and other.separates(self)) { return none }
  across = (@to - @from).turned()
  other.at((@from - other.from).dot(across) / (other.to - other.from).dot(across))
}

// This is exact unless the outline crosses itself.
pub fn area(outline: [Segment]) -> F64 {
  outline.sum(edge => edge.from.turned().dot(edge.to)).abs() / 2.0 + cancelled_area(outline)
}

const strip_count = 16

// The lobes of a figure of eight run opposite ways round, and so cancel out in the usual sum. This
// estimates how much is lost, a strip at a time.
fn cancelled_area(outline: [Segment]) -> F64 {
  (low, high) = extent(outline.map(edge => edge.from))
  height = (high.y - low.y) / F64(strip_count)
  var clockwise = 0.0, anticlockwise = 0.0
  for strip in 0..strip_count {
    y = low.y + (F64(strip) + 0.5) * height
    crossings = outline.filter_map(edge => (try edge.x_at(y), edge.from.y > y))
    for pair in crossings.sorted_by(it => it.0).chunks(2) {
      [(left, is_rising), (right, _)] = pair else panic("an area's outline is closed")
      if is_rising { clockwise += right - left } else { anticlockwise += right - left }
    }
  }

  2.0 * min(clockwise, anticlockwise) * height
}

// Leaves out the points that move a line by less than `tolerance`, as Douglas and Peucker do.
pub fn simplified(points: [Vec], tolerance: F64) -> List<Vec> {
  var kept: List<Vec> = [points[0]], start = 0
  var ends: List<Int> = [points.size - 1]
  while ends.last() is some(end) {
    chord = Segment(points[start], points[end])
    between = List.filled_by(end - start - 1, step => start + 1 + step)
    farthest = between.max_by(index => chord.distance_to(points[index]))
    if farthest is some(index) and chord.distance_to(points[index]) > tolerance {
      ends.push(index)
    } else {
      kept.push(points[end])
      start = end
      _ = ends.pop()
    }
  }

  kept
}

// Joins the lines of an outline that run straight on from each other, give or take `tolerance`.
pub fn straight_stretches(outline: [Segment], tolerance: F64) -> List<Segment> {
  var stretches = List<Segment>()
  for line in outline {
    if stretches.last() is some(last) and last.runs_into(line, tolerance) {
      stretches[stretches.size - 1].to = line.to
    } else {
      stretches.push(line)
    }
  }

  // A closed outline may begin partway along a side.
  if stretches is [first, .., last] and last.runs_into(first, tolerance) {
    return stretches[1..stretches.size - 1] + [Segment(last.from, first.to)]
  }

  stretches
}

fn Segment.runs_into(self, next: Segment, tolerance: F64) -> Bool {
  @to == next.from and Segment(@from, next.to).distance_to(@to) <= tolerance
}
