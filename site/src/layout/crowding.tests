import ../rules/drawing { FingerSpacing }
import ./fixtures { in_millimetres }

// The gaps that are under the spacing, in tenths of a millimetre.
fn gaps_in(lines: [Str], spacing: F64 = 40.0) -> List<F64> {
  pinches(in_millimetres(lines), spacing).map(it => it.gap)
}

test "a gap is measured between the edges of the lines" {
  expect gaps_in(["area rect 0 0 20 20", "area rect 23 0 20 20"]) == [20.0]
  expect gaps_in(["area rect 0 0 20 20", "area rect 24.9 0 20 20"]) == [39.0]
  expect gaps_in(["area rect 0 0 20 20", "area rect 25 0 20 20"]) == []
  expect gaps_in(["wall line 0,0 50,0", "wall line 25,3 25,40"]) == [14.0]
}

test "features that meet or cross aren't crowded" {
  expect gaps_in(["area rect 0 0 20 20", "area rect 20 2 20 30"]) == []
  expect gaps_in(["wall line 0,0 50,0", "route line 0,-25 50,25"]) == []
  expect gaps_in(["wall line 0,0 50,0", "area circle 25 0 15"]) == []
}

test "features that meet in one place can still be crowded in another" {
  expect gaps_in(["area rect 0 0 90 90", "area rect 3 0 30 60"]) == [20.0]
  expect gaps_in(["wall line 0,0 90,0", "route line 5,-20 5,3 80,3"]) == [13.0]
}

test "a route needs a doorway that's wide enough" {
  expect gaps_in(["wall line 0,0 60,0", "route line 30,-20 30,20", "doorway line 24,0 36,0"]) == []
  expect gaps_in(["wall line 0,0 60,0", "route line 30,-20 30,20", "doorway line 27,0 33,0"])
    == [21.0]
}

test "the gap between two squares is what Pythagoras says" (x: u8, y: u8) {
  (across, down) = (F64(x % 6 + 2), F64(y % 6))
  gap = (across.hypot(down) * 10.0 - 10.0).round()
  expected: List<F64> = if gap < 40.0 { [gap] } else { [] }
  expect gaps_in(["area rect 0 0 20 20", "area rect {20.0 + across} {20.0 + down} 20 20"])
    == expected
}

test "a symbol may meet a route, but not a wall" {
  expect gaps_in(["route line 0,0 50,0", "landmark circle 50 0 1"]) == []
  expect gaps_in(["wall line 0,0 50,0", "landmark circle 25 1 1"]) == [0.0]
}

test "the slit beside a cupboard is too tight for a wide finger too" {
  lines = ["area rect 0 0 90 90", "area rect 3 0 20 20"]
  expect gaps_in(lines, spacing: each(40.0, 100.0)) == [20.0]
}

test "a route that leads to a symbol is crowded where it passes it again" {
  expect gaps_in(["route line 0,0 50,0 50,40 56,40 56,-20", "landmark circle 50 0 1"]) == [11.0]
}

type Kind = area | wall | route | landmark

// These are small and near each other, so that they often meet or crowd.
data Doodle { kind: Kind, x: u8, y: u8, width: u8, height: u8 }

fn Doodle.line(self) -> Text {
  "{@kind.name} rect {@x % 12} {@y % 12} {@width % 30 + 1} {@height % 30 + 1}"
}

test "whatever is crowded for one finger is crowded for a wider one" (
  a: Doodle,
  b: Doodle,
  spacing: FingerSpacing,
) {
  all = in_millimetres([a.line(), b.line()])
  for_widest = pinches(all, 120.0).map(it => (it.a, it.b))
  for pinch in pinches(all, F64(spacing * 10)) { expect for_widest.has((pinch.a, pinch.b)) }
}

test "a passage is too tight even if one line draws both of its sides" {
  expect gaps_in(["wall line 0,0 100,0 100,3 0,3"]) == [14.0]
  expect gaps_in(["area polygon 0,0 50,0 50,20 200,20 200,23 50,23 50,50 0,50"]) == [20.0]
}

// Turns some corners about the origin, and writes them as a shape's points.
fn turned(corners: [Vec], degrees: u16) -> Text {
  way = Vec.toward(F64(degrees).to_radians())
  corners.map(it => way * it.x + way.turned() * it.y).map(it => "{it.x},{it.y}").join(" ")
}

test "a hairpin is crowded by the paper between its sides, however it's drawn" (
  across: u8,
  degrees: u16,
  spacing: FingerSpacing,
) {
  (form, ink) = each(("area polygon", 10.0), ("wall polygon", 16.0), ("route line", 18.0))
  width = F64(across % 14) + 2.3
  points = turned([Vec(0, 0), Vec(80, 0), Vec(80, width), Vec(0, width)], degrees)
  gap = (width * 10.0 - ink).round()
  expected: List<F64> = if gap < F64(spacing * 10) { [gap] } else { [] }
  expect gaps_in(["{form} {points}"], spacing: F64(spacing * 10)) == expected
}

test "a corner, a curve, a crossing or a doorway isn't a line crowding itself" {
  shape = each(
    "area rect 0 0 40 30",
    "area polygon 0,0 60,0 0,40",
    "area circle 0 0 3",
    "area circle 0 0 60",
    "area polygon 0,0 60,60 60,0 0,60",
    "area rect 0 0 40 30\ndoorway line 0,0 9,0",
  )
  expect gaps_in([shape], spacing: each(20.0, 120.0)) == []
}

test "a route that runs along a wall, or back over itself, is lost in it" {
  expect gaps_in(["wall line 0,0 100,0", "route line 10,30 10,0 90,0 90,30"]) == [0.0]
  expect gaps_in(["route line 0,0 100,0 5,0"]) == [0.0]
}

test "a route beside any line is crowded at every gap under the spacing, down to none" (
  across: u8,
  degrees: u16,
  spacing: FingerSpacing,
) {
  (form, ink) = each(("area polygon", 14.0), ("wall line", 17.0), ("route line", 18.0))
  offset = F64(across % 28) / 2.0
  other = "{form} {turned([Vec(0, 0), Vec(90, 0), Vec(45, -60)], degrees)}"
  route = "route line {turned([Vec(30, offset), Vec(45, offset)], degrees)}"
  gap = max(offset * 10.0 - ink, 0.0)
  expected: List<F64> = if gap < F64(spacing * 10) { [gap] } else { [] }
  expect gaps_in([other, route], spacing: F64(spacing * 10)) == expected
  expect gaps_in([route, other], spacing: F64(spacing * 10)) == expected
}
