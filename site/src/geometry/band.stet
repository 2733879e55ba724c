// A band is a rectangle at any angle, which rubs out the lines under it. Bands open the doorways in
// walls, and leave the bare margins round a texture.
import ./grid { Rect }
import ./plane { Segment, Vec }

pub type Band { centre: Vec, along: Vec, half_length: F64, half_width: F64 }

// The band that reaches `margin` beyond a segment on every side.
pub fn Band.around(segment: Segment, margin: F64) -> Band {
  Band {
    centre: segment.at(0.5),
    along: segment.direction(),
    half_length: segment.length() / 2.0 + margin,
    half_width: margin,
  }
}

pub fn Band.of(rect: Rect) -> Band {
  Band {
    centre: plane.centre_of(rect),
    along: Vec(1.0, 0.0),
    half_length: F64(rect.width()) / 2.0,
    half_width: F64(rect.height()) / 2.0,
  }
}

// The smallest band that covers an outline and runs along its longest edge.
pub fn Band.covering(outline: [Segment]) -> Band {
  longest = outline.max_by(edge => edge.length()) else panic("an outline has an edge")
  along = longest.direction()
  corners = outline.flat_map(edge => [edge.from, edge.to])
  (low, high) = plane.extent(corners.map(it => Vec(it.dot(along), it.dot(along.turned()))))
  (middle, half) = ((low + high) / 2.0, (high - low) / 2.0)
  centre = along * middle.x + along.turned() * middle.y
  Band { centre, along, half_length: half.x, half_width: half.y }
}

pub fn Band.length(self) -> F64 { 2.0 * @half_length }

pub fn Band.width(self) -> F64 { 2.0 * @half_width }

// The sine of the angle between the band and a segment.
pub fn Band.slant_of(self, segment: Segment) -> F64 {
  segment.direction().dot(@along.turned()).abs()
}

pub fn Band.grown(self, ends: F64, sides: F64) -> Band {
  Band { ..self, half_length: @half_length + ends, half_width: @half_width + sides }
}

// The fractions of the way along a segment at which it enters and leaves the band.
pub fn Band.crossing(self, segment: Segment) -> (F64, F64)? {
  (start, way, across) = (segment.from - @centre, segment.to - segment.from, @along.turned())
  lengthwise = try within(start.dot(@along), way.dot(@along), @half_length)
  crosswise = try within(start.dot(across), way.dot(across), @half_width)
  (enters, leaves) = (max(lengthwise.0, crosswise.0), min(lengthwise.1, crosswise.1))
  if enters < leaves { (enters, leaves) } else { none }
}

// If a segment crosses the band, this is how it would if it ran on both ways.
pub fn Band.chord(self, segment: Segment) -> Segment? {
  _ = try @crossing(segment)
  extra = segment.direction() * (@length() + @width())
  longer = Segment(segment.from - extra, segment.to + extra)
  (enters, leaves) = try @crossing(longer)
  longer.part(enters, leaves)
}

// The fractions between which `start + change * fraction` is within `limit` of zero.
fn within(start: F64, change: F64, limit: F64) -> (F64, F64)? {
  if change == 0.0 {
    return if start.abs() <= limit { (0.0, 1.0) } else { none }
  }

  (a, b) = ((-limit - start) / change, (limit - start) / change)
  (max(min(a, b), 0.0), min(max(a, b), 1.0))
}

// The pieces of a segment that are under none of the bands.
pub fn rub_out(segment: Segment, bands: [Band]) -> List<Segment> {
  var pieces = List<Segment>(), reached = 0.0
  for (enters, leaves) in bands.filter_map(it => it.crossing(segment)).sorted_by(it => it.0) {
    if enters > reached { pieces.push(segment.part(reached, enters)) }
    reached = max(reached, leaves)
  }

  if reached < 1.0 { pieces.push(segment.part(reached, 1.0)) }
  pieces
}
