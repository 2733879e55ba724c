fn corners(path: Str) -> List<(Int, Int)> {
  found = read(path) else panic("malformed")
  found.flat_map(shape => shape.points).map(it => (it.point().x, it.point().y))
}

test "straight commands may be relative, and may repeat" {
  expect corners("M10 10 20 10v5h-3l-1-1 -1-1")
    == [(10, 10), (20, 10), (20, 15), (17, 15), (16, 14), (15, 13)]
}

test "after a piece is closed, the next is measured from its start" {
  path = "M10 10H20V20zm1 1h5"
  expect corners(path)[3..] == [(11, 11), (16, 11)]
  expect (read(path) else []).map(shape => shape.is_closed) == [true, false]
}

test "curves pass through their middles, and smooth ones mirror the last" {
  cubic = corners("M0 0C0 80 80 80 80 0s80-80 80 0")
  expect cubic[4] == (40, 60) and cubic[12] == (120, -60)
  quadratic = corners("M0 0Q40 80 80 0T160 0")
  expect quadratic[4] == (40, 40) and quadratic[12] == (120, -40)
}

test "an arc's flags choose among four ways round" {
  expect corners("M0 0A100 100 0 0 1 100 100").has((50, 13))
  expect corners("M0 0A100 100 0 0 0 100 100").has((13, 50))
  expect corners("M0 0A100 100 0 11100 100").has((200, 0))
  expect corners("M0 0A100 100 0 1 0 100 100").has((-100, 100))
  expect corners("M0 0A2 1 0 0 1 200 0").has((100, -50))
}

test "a malformed path is refused" {
  expect read(each("1 2", "M1", "M0 0X1 1", "M0 0L1 1z 5", "M0 0 é")) is none
}
