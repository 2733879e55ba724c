fn line(x1: F64, y1: F64, x2: F64, y2: F64) -> Segment { Segment(Vec(x1, y1), Vec(x2, y2)) }

test "the gap between segments that cross, run side by side or stop short" {
  floor = line(0, 0, 10, 0)
  expect floor.gap_to(line(5, -5, 5, 5)) == 0.0
  expect floor.gap_to(line(-20, 3, 20, 3)) == 3.0
  expect floor.gap_to(line(13, 4, 30, 4)) == 5.0
  expect floor.gap_to(line(4, 2, 4, 2)) == 2.0
}

test "an L-shaped room doesn't enclose its notch" {
  room = edges([Vec(0, 0), Vec(4, 0), Vec(4, 6), Vec(10, 6), Vec(10, 10), Vec(0, 10)], true)
  expect encloses(room, Vec(2, 6)) and encloses(room, Vec(8, 8))
  expect not encloses(room, Vec(8, 2)) and not encloses(room, Vec(-1, 6))
  expect area(room) == 64.0
}

test "simplifying drops a wobble and keeps a corner" {
  path = [Vec(0, 0), Vec(5, 0.5), Vec(10, 0), Vec(10.5, 5), Vec(10, 10)]
  expect simplified(path, 1.0) == [Vec(0, 0), Vec(10, 0), Vec(10, 10)]
}

test "both lobes of a figure of eight count toward its area" {
  expect area(edges([Vec(0, 0), Vec(20, 10), Vec(20, 0), Vec(0, 10)], true)).is_near(100.0, 1.0)
  expect area(edges([Vec(0, 0), Vec(20, 0), Vec(0, 10), Vec(20, 10)], true)).is_near(100.0, 1.0)
}

// The building is 5 squares across, with a notch cut down into it from the top.
test "a box lies within a notched building just when all of its squares do, at any angle" {
  (notch, depth) = (each(1, 2), each(1, 3))
  (left, top, width, height) = (each(-1..5), each(-1..5), each(1, 2, 5), each(1, 2))
  way = Vec.toward(each(0.0, 0.3))
  building = [
    (0, 0),
    (notch, 0),
    (notch, depth),
    (notch + 1, depth),
    (notch + 1, 0),
    (5, 0),
    (5, 5),
    (0, 5),
  ]
  box = [(left, top), (left + width, top), (left + width, top + height), (left, top + height)]
  [inner, outer] = [box[..], building[..]].map(corners => {
    edges(corners.map(((x, y)) => way * F64(x) + way.turned() * F64(y)), true)
  }) else panic("not two outlines")

  var is_indoors = true
  for x in left..left + width {
    for y in top..top + height {
      if not (0 <= x < 5 and 0 <= y < 5) or (x == notch and y < depth) { is_indoors = false }
    }
  }

  expect lies_within(inner, outer, 1e-6) == is_indoors
}

test "a ring of many corners lies within another until it's moved over the edge" {
  outer = edges(ring(Vec(0, 0), Vec(10, 10), corners: 300), true)
  (way, shift) = (Vec.toward(F64(each(0..6))), each(0.0, 0.9, 1.1))
  inner = edges(ring(way * shift, Vec(9, 9), corners: 300), true)
  expect lies_within(inner, outer, 1e-6) == (shift < 1.0) and not lies_within(outer, inner, 1e-6)
}

test "the way between two places is the shorter one round a loop, and the only one along a line" {
  expect way_between(1, 9, 10.0) == 2.0 and way_between(5, 2, 10.0) == 3.0
  expect way_between(1, 9, none) == 8.0
}
