// A region is a feature that's shown as an area. Where regions overlap the smaller one lies on
// top, so that a room is never lost under the building that it's in.
import ../geometry/plane { Vec }
import ./features { Feature }

// The regions, from the top one down.
pub type Regions { pub readonly stack: List<Feature> }

pub fn Regions.new(all: [Feature]) -> Regions {
  claim every feature in all {
    if feature.role == :area {
      any region in result.stack { identical(region, feature) }
    }
  }

  claim every region in result.stack {
    region.role == :area and any feature in all { identical(region, feature) }
  }

  measured = all.filter(it => it.role == :area).map(it => (plane.area(it.outline), it))
  Regions { stack: measured.sorted_by(it => it.0).map(it => it.1) }
}

// The part whose texture a finger would find at this point.
pub fn Regions.part_at(self, point: Vec) -> Int? { @region_at(point)?.part }

pub fn Regions.region_at(self, point: Vec) -> read Feature? {
  @stack.first_where(region => covers(region, point))
}

// A room may share a wall with the area that's round it, give or take half that wall's width.
pub fn surrounds(outer: Feature, inner: Feature) -> Bool {
  slack = outer.width() / 2
  outer.bounds.grown(slack).encloses(inner.bounds)
    and plane.lies_within(inner.outline, outer.outline, F64(slack))
}

fn covers(region: Feature, point: Vec) -> Bool {
  near = region.bounds.grown(1)
  F64(near.left) <= point.x <= F64(near.right)
    and F64(near.top) <= point.y <= F64(near.bottom)
    and plane.encloses(region.outline, point)
}

// Lists the pairs that touch, by their places in the stack.
pub fn Regions.touching(self, spacing: F64) -> List<(Int, Int)> {
  claim every lower in 0..@stack.size { @are_listed(result, lower, lower, spacing) }
  claim every pair in result {
    0 <= pair.0 < pair.1 < @stack.size and @touches(pair.0, pair.1, spacing)
  }

  var pairs = List<(Int, Int)>()
  for lower in 0..@stack.size {
    for upper in 0..lower {
      invariant every done in 0..lower { @are_listed(pairs, done, done, spacing) }
      invariant @are_listed(pairs, upper, lower, spacing)

      if @touches(upper, lower, spacing) { pairs.push((upper, lower)) }
    }
  }

  pairs
}

// Whether `lower` is paired with each of the top `count` regions that touches it.
spec fn Regions.are_listed(
  self,
  pairs: [(Int, Int)],
  count: Int,
  lower: Int,
  spacing: F64,
) -> Bool {
  every upper in 0..count {
    if @touches(upper, lower, spacing) { pairs.has((upper, lower)) }
  }
}

// Regions touch if a finger couldn't feel the gap between them, or if one lies in the other with no
// third region all the way round it.
pub fn Regions.touches(self, upper: Int, lower: Int, spacing: F64) -> Bool {
  (small, large) = (@stack[upper], @stack[lower])
  if outlines_meet(small, large, spacing) { return true }

  corner = small.outline[0].from
  covers(large, corner)
    and not @stack[upper + 1..lower].any(
      it => covers(it, corner) and not outlines_meet(small, it, spacing)
    )
}

fn outlines_meet(a: Feature, b: Feature, spacing: F64) -> Bool {
  reach = spacing + F64(a.width())
  if a.bounds.grown(reach.to_int_clamped() + 2).is_apart_from(b.bounds) { return false }
  a.outline.any(edge => b.outline.any(other => edge.gap_to(other) < reach))
}
