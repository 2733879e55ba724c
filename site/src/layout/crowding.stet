// Finds where two features are too close for a finger to tell apart. Features that meet, as rooms
// do at a shared wall, are meant to, so it's only the gaps that count.
import ../geometry/plane { Segment, Vec }
import ./features { Feature }

// This is no more than any line's width, so no crossing can slip between two samples.
const sample_step = 10.0

// The tightest place between two parts. `gap` is the bare paper between their lines.
pub data Pinch { a: Int, b: Int, at: Vec, gap: F64 }

pub fn pinches(all: [Feature], spacing: F64) -> List<Pinch> {
  var found = List<Pinch>()
  for index, b in all {
    for a in all[..index] {
      if tightest(a, b, spacing) is some(pinch) { found.push(pinch) }
    }
  }

  found.sorted_by(pinch => pinch.gap)
}

fn tightest(a: Feature, b: Feature, spacing: F64) -> Pinch? {
  ink = F64(a.width() + b.width()) / 2.0
  if a.bounds.grown((spacing + ink).to_int_clamped() + 2).is_apart_from(b.bounds) { return none }

  // Gaps are rounded to the sheet's unit, so that one of just the chosen spacing passes.
  bridges = bridges_from(a, b, spacing + ink) + bridges_from(b, a, spacing + ink)
  near = bridges.map(it => Pinch {
    a: a.part,
    b: b.part,
    at: it.at(0.5),
    gap: (it.length() - ink).round(),
  })

  joins = near.filter(it => it.gap <= 0.0)
  stops = a.stops_at(b) + b.stops_at(a)

  // A symbol that touches a line can't be recognized, unless that's a route which stops at it.
  has_symbol = a.role == :landmark or b.role == :landmark
  if has_symbol and stops.is_empty() and joins.first() is some(join) {
    return Pinch { ..join, gap: 0.0 }
  }

  // Lines that meet are bound to be close there, and only count if they're slow to part.
  meetings = joins.map(it => it.at) + stops
  near
    .filter(it => 0.0 < it.gap < spacing)
    .sorted_by(it => it.gap)
    .first_where(it => meetings.all(meeting => meeting.distance_to(it.at) > 2.0 * (it.gap + ink)))
}

// From points all along one feature, the shortest ways to the other that are within reach.
fn bridges_from(feature: Feature, other: Feature, reach: F64) -> List<Segment> {
  var bridges = List<Segment>()
  for line in feature.lines {
    facing = other.lines.filter(it => it.gap_to(line) < reach)
    if facing.is_empty() { continue }

    for point in line.samples(sample_step) {
      nearest = facing.min_by(it => it.distance_to(point)) else continue
      bridge = Segment(point, nearest.nearest_to(point))
      if bridge.length() < reach { bridges.push(bridge) }
    }
  }

  bridges
}
