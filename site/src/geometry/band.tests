fn across(from: F64, to: F64, y: F64 = 0.0) -> Segment { Segment(Vec(from, y), Vec(to, y)) }

test "bands that overlap rub out one gap, and one that misses rubs out nothing" {
  bands = [across(24, 32), across(12, 20), across(0, 64, y: 5)].map(it => Band.around(it, 4))
  expect rub_out(across(0, 64), bands) == [across(0, 8), across(36, 64)]
}

test "a dot is kept whole or not at all" {
  bands = [Band.of(Rect { left: 0, top: -5, right: 10, bottom: 5 })]
  expect rub_out(across(9, 9), bands).is_empty()
  expect rub_out(across(11, 11), bands) == [across(11, 11)]
}

test "the band over a thin upright rectangle runs upright" {
  band = Band.covering(plane.edges(plane.rectangle(Vec(8, -10), Vec(4, 30)), true))
  expect band.length() == 30.0
  expect rub_out(across(0, 16), [band]) == [across(0, 8), across(12, 16)]
}
