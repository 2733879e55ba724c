fn line(x1: F64, y1: F64, x2: F64, y2: F64) -> Segment { Segment(Vec(x1, y1), Vec(x2, y2)) }

test "the gap between segments that cross, run side by side or stop short" {
  floor = line(0, 0, 10, 0)
  expect floor.gap_to(line(5, -5, 5, 5)) == 0.0
  expect floor.gap_to(line(-20, 3, 20, 3)) == 3.0
  expect floor.gap_to(line(13, 4, 30, 4)) == 5.0
  expect floor.gap_to(line(4, 2, 4, 2)) == 2.0
}

test "an L-shaped room doesn't enclose its notch" {
  room = edges([Vec(0, 0), Vec(4, 0), Vec(4, 6), Vec(10, 6), Vec(10, 10), Vec(0, 10)], true)
  expect encloses(room, Vec(2, 6)) and encloses(room, Vec(8, 8))
  expect not encloses(room, Vec(8, 2)) and not encloses(room, Vec(-1, 6))
  expect area(room) == 64.0
}

test "simplifying drops a wobble and keeps a corner" {
  path = [Vec(0, 0), Vec(5, 0.5), Vec(10, 0), Vec(10.5, 5), Vec(10, 10)]
  expect simplified(path, 1.0) == [Vec(0, 0), Vec(10, 0), Vec(10, 10)]
}

test "both lobes of a figure of eight count toward its area" {
  expect area(edges([Vec(0, 0), Vec(20, 10), Vec(20, 0), Vec(0, 10)], true)).is_near(100.0, 1.0)
  expect area(edges([Vec(0, 0), Vec(20, 0), Vec(0, 10), Vec(20, 10)], true)).is_near(100.0, 1.0)
}
