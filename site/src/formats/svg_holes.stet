// Finds the closed pieces of a path that lie wholly inside another closed piece of it.
import ../geometry/plane { Segment, Vec }
import ../rules/drawing
import ./shapes { Shape }

// A closed piece, with the measures that rule out most pairs at a glance.
type Rim {
  index: Int,
  path: Int,
  edges: List<Segment>,
  low: Vec,
  high: Vec,
  area: F64,
  length: F64,
}

// `paths` says which path each shape is a piece of. Returns the holes' places in the list.
pub fn find(all: [Shape], paths: [Int]) -> List<Int> {
  // Points that are this near may be one point on the drawing's grid.
  (low, high) = plane.extent(all.flat_map(shape => shape.points))
  slack = 1.5 * max(high.x - low.x, high.y - low.y) / F64(drawing.span)

  var rims = List<Rim>()
  for index, shape in all {
    // A piece that ends where it began is closed, even with no Z.
    comes_back = shape.points[0].distance_to(shape.points[shape.points.size - 1]) <= slack
    if shape.is_closed or comes_back { rims.push(Rim(index, paths[index], shape.points)) }
  }

  rims.filter(inner => rims.any(outer => inner.is_hole_in(outer, slack))).map(it => it.index)
}

fn Rim.new(index: Int, path: Int, points: [Vec]) -> Rim {
  edges = plane.edges(points, true)
  (low, high) = plane.extent(points)
  length = edges.sum(edge => edge.length())
  Rim { index, path, edges, low, high, area: plane.area(edges), length }
}

// It has to be smaller, since a piece that's drawn twice isn't a hole in itself.
fn Rim.is_hole_in(self, outer: Rim, slack: F64) -> Bool {
  (before, after) = (outer.low - @low, @high - outer.high)
  @path == outer.path
    and max(max(before.x, before.y), max(after.x, after.y)) <= slack
    and outer.area - @area > slack * @length
    and plane.lies_within(@edges, outer.edges, slack)
}
