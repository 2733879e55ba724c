// Finds where two features are too close for a finger to tell apart. Features that meet, as rooms
// do at a shared wall, are meant to, so it's mostly the gaps that count.
import ../geometry/grid { Rect }
import ../geometry/plane { Segment, Vec }
import ./features { Feature }

// This is no more than any line's width, so no crossing can slip between two samples.
const sample_step = 10.0

// A route that touches a line for longer than this has lost a whole dash in it.
const longest_touch = 100.0

// The tightest place between two parts, or between one and itself. `gap` is the bare paper there.
pub data Pinch { a: Int, b: Int, at: Vec, gap: F64 }

pub fn pinches(all: [Feature], spacing: F64) -> List<Pinch> {
  var found = List<Pinch>()
  for index, b in all {
    for a in all[..index + 1] {
      if tightest(a, b, spacing) is some(pinch) { found.push(pinch) }
    }
  }

  found.sorted_by(pinch => pinch.gap)
}

fn tightest(a: Feature, b: Feature, spacing: F64) -> Pinch? {
  ink = F64(a.width() + b.width()) / 2.0
  if a.bounds.grown((spacing + ink).to_int_clamped() + 2).is_apart_from(b.bounds) { return none }

  // Gaps are rounded to the sheet's unit, so that one of just the chosen spacing passes.
  near = bridges_between(a, b, spacing + ink)
    .map(it => Pinch { a: a.part, b: b.part, at: it.at(0.5), gap: (it.length() - ink).round() })

  joins = near.filter(it => it.gap <= 0.0)
  stops = a.stops_at(b) + b.stops_at(a)

  // A symbol that touches a line can't be recognized, unless that's a route which stops at it.
  has_symbol = a.role == :landmark or b.role == :landmark
  if has_symbol and stops.is_empty() and joins.first() is some(join) {
    return Pinch { ..join, gap: 0.0 }
  }

  if (a.role == :route or b.role == :route) and long_touch(joins) is some(join) {
    return Pinch { ..join, gap: 0.0 }
  }

  // Lines that meet are bound to be close there, and only count if they're slow to part.
  meetings = joins.map(it => it.at) + stops
  near
    .filter(it => 0.0 < it.gap < spacing)
    .sorted_by(it => it.gap)
    .first_where(it => meetings.all(meeting => meeting.distance_to(it.at) > 2.0 * (it.gap + ink)))
}

// The joins come in order along a line, so a jump between two of them begins a new stretch.
fn long_touch(joins: [Pinch]) -> Pinch? {
  var start = 0
  for index in 1..joins.size {
    if joins[index].at.distance_to(joins[index - 1].at) > 2.0 * sample_step { start = index }
    if joins[index].at.distance_to(joins[start].at) > longest_touch { return joins[index] }
  }

  none
}

fn bridges_between(a: Feature, b: Feature, reach: F64) -> List<Segment> {
  if a.part == b.part { return bridges_back(a, reach) }
  bridges_from(a, b, reach) + bridges_from(b, a, reach)
}

// From points all along one feature, the shortest ways to the other that are within reach.
fn bridges_from(feature: Feature, other: Feature, reach: F64) -> List<Segment> {
  var bridges = List<Segment>()
  for line in feature.lines {
    facing = other.lines.filter(it => it.gap_to(line) < reach)
    if facing.is_empty() { continue }

    for point in line.samples(sample_step) {
      nearest = facing.min_by(it => it.distance_to(point)) else continue
      bridge = Segment(point, nearest.nearest_to(point))
      if bridge.length() < reach { bridges.push(bridge) }
    }
  }

  bridges
}

// The same, from a feature to itself. A line has only come back if it took a long way round, or
// else every corner and curve would count.
fn bridges_back(feature: Feature, reach: F64) -> List<Segment> {
  if feature.role == :landmark { return [] }

  walk = Walk(feature)
  var bridges = List<Segment>()
  for leg in walk.legs {
    facing = walk.legs_near(leg.line, reach)
    for point in leg.line.samples(sample_step) {
      shortcuts = facing.filter_map(other => {
        bridge = Segment(point, other.line.nearest_to(point))
        way_round = plane.way_between(leg.reaches(point), other.reaches(bridge.to), walk.lap)
        if way_round > 4.0 * max(bridge.length(), F64(feature.width())) { bridge } else { none }
      })

      shortest = shortcuts.min_by(it => it.length()) else continue
      if shortest.length() < reach { bridges.push(shortest) }
    }
  }

  bridges
}

// A finger's way along a feature, straight over any gaps. It has a `lap` if it ends where it began.
type Walk {
  legs: List<Leg>,
  lap: F64?,

  // The bounds of each batch of legs, since a traced outline has too many to compare every pair.
  boxes: List<Rect>,
}

const legs_in_box = 16

// `start` is how far the finger has come when it gets to this line.
type Leg { line: Segment, start: F64 }

fn Leg.reaches(self, point: Vec) -> F64 { @start + @line.from.distance_to(point) }

fn Walk.new(feature: Feature) -> Walk {
  var legs = List<Leg>(), travelled = 0.0
  for index, line in feature.lines {
    legs.push(Leg { line, start: travelled })
    next = feature.lines[(index + 1) % feature.lines.size]
    travelled += line.length() + line.to.distance_to(next.from)
  }

  var boxes = List<Rect>()
  for batch in feature.lines.chunks(legs_in_box) {
    boxes.push(plane.bounds_of(batch.flat_map(line => [line.from, line.to])))
  }

  Walk { legs, lap: if feature.is_loop() { travelled } else { none }, boxes }
}

fn Walk.legs_near(self, line: Segment, reach: F64) -> List<Leg> {
  around = plane.bounds_of([line.from, line.to]).grown(reach.to_int_clamped() + 2)
  var near = List<Leg>()
  for index, box in @boxes {
    if box.is_apart_from(around) { continue }
    batch = @legs[index * legs_in_box..min((index + 1) * legs_in_box, @legs.size)]
    near.append(batch.filter(it => it.line.gap_to(line) < reach))
  }

  near
}
