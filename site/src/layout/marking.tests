import ../rules/drawing { FingerSpacing }
import ./fixtures { drawing_of, in_rooms, on_sheet, rooms, thick_walled_rooms }
import ./warnings

fn adding(source: Drawing, make: fn(Board) -> Part) -> Drawing {
  var next = copy source
  next.add(make(Board { source, layout: Plan(source) }))
  next
}

fn messages(source: Drawing) -> List<Text> {
  warnings.find(source, Plan(source)).map(it => it.message)
}

fn places(board: Board, corners: [Point]) -> List<(Int, Int)> {
  corners.map(it => in_rooms(board.on_sheet(it)))
}

fn doorway_ends(
  lines: [Str],
  x: F64,
  y: F64,
  finger_spacing: FingerSpacing = 4,
) -> List<(Int, Int)> {
  source = Drawing { ..drawing_of(lines), finger_spacing }
  board = Board { source, layout: Plan(source) }
  places(board, board.doorway(on_sheet(x, y)).corners).sorted()
}

// The parts whose lines a doorway has cut.
fn opened(source: Drawing) -> List<Int> {
  Plan(source).around.all
    .filter(it => it.has_walls() and it.lines.size > it.outline.size)
    .map(it => it.part)
}

test "a doorway is centred by the click, and its length follows the finger spacing" {
  expect doorway_ends([rooms], 133, 30) == [(130, 24), (130, 36)]
  expect doorway_ends([rooms], 60, 118, finger_spacing: 7) == [(51, 120), (69, 120)]
  expect doorway_ends([rooms, "wall line 20,20 80,100"], 46, 63) == [(46, 55), (54, 65)]
}

test "a doorway needs a kept wall within 5 mm" {
  expect doorway_ends([rooms], 125, 60) == [(130, 54), (130, 66)]
  expect doorway_ends([rooms], 124.8, 60) fails Refused { .. }
  expect doorway_ends([rooms, "line 60,0 60,99", "route line 61,9 61,99"], 60, 60) fails Refused {
    ..,
  }
}

test "a doorway slides away from its stretch's ends, or is centred on a short one" {
  expect doorway_ends([rooms], 132, 7) == [(130, 4), (130, 16)]
  expect doorway_ends([rooms], 128, 115) == [(130, 104), (130, 116)]
  expect doorway_ends([rooms, "wall line 50,60 68,60"], 51, 61) == [(53, 60), (65, 60)]
  expect messages(adding(drawing_of([rooms]), it => it.doorway(on_sheet(132, 7)))) == []
}

test "a stretch runs on through a corner that's no bend, but not past a room that shares it" {
  hall = "area polygon 100,0 259,0 259,120 90,120 0,120 0,0"
  expect doorway_ends([hall], 101, 1) == [(95, 0), (107, 0)]
  expect doorway_ends([hall], 91, 119) == [(85, 120), (97, 120)]
  expect doorway_ends([hall, "area rect 0 0 60 60"], 57, 1) == [(44, 0), (56, 0)]
}

test "a doorway opens each wall alongside within the finger spacing, at any later size" {
  lines = ["126", "134", "135"].map(x => "wall line {x},0 {x},120")
  source = adding(drawing_of([rooms, lines.join("\n")]), it => it.doorway(on_sheet(130, 60)))
  expect opened(Drawing { ..source, paper: each(:a4, :a3) }) == [0, 1, 2, 3]
}

test "a doorway cuts no more from a wall that runs into it than a pasted one would" {
  source =
    adding(drawing_of([rooms, "wall line 30,60 130,60"]), it => it.doorway(on_sheet(131, 62)))
  expect Plan(source).around.all[2].lines.map(it => in_rooms(it.to)) == [(128, 60)]
}

fn mended(source: Drawing) -> Drawing {
  crossing = warnings.find(source, Plan(source))[0].crossing else panic("no route is blocked")
  adding(source, it => it.doorway_for(crossing))
}

test "a crossing's doorway is centred on it, even by a corner, and opens a thick wall" {
  source = mended(drawing_of([rooms, "route line 30,7 200,7 Way"]))
  expect places(Board { source, layout: Plan(source) }, source.parts[3].corners).sorted()
    == [(130, 1), (130, 13)]
  expect messages(mended(drawing_of([thick_walled_rooms, "route line 30,60 200,60 Way"])))
    == ["Office and Gym are 2.0 mm apart."]
}

fn landing(x: F64, y: F64) -> (Int, Int) {
  source = drawing_of([
    rooms,
    "landmark circle 30 60 3",
    "landmark circle 37 60 3",
    "doorway line 130,60 130,72",
    "circle 200 20 3",
  ])
  board = Board { source, layout: Plan(source) }
  previous = board.route_point(on_sheet(100, 60), none)
  in_rooms(board.on_sheet(board.route_point(on_sheet(x, y), previous)))
}

test "a route's point goes to the nearest kept centre within 5 mm, even if the leg then slants" {
  expect landing(32, 62) == (30, 60) and landing(34, 62) == (37, 60)
  expect landing(133, 62) == (130, 66) and landing(130, 60.8) == (130, 60)
  expect landing(201, 21) == (201, 21)
}

test "a leg within 10 degrees of level or upright is made so" {
  expect landing(200, 77) == (200, 60) and landing(200, 78) == (200, 78)
  expect landing(92, 10) == (100, 10) and landing(91, 10) == (91, 10)
}

test "a landmark outside the building shrinks the rooms, and leaves their choices" {
  var before = drawing_of([rooms])
  before.choose_key("gym", "zz")
  before.textures["gym"] = :grid
  var source = adding(before, it => it.landmark(on_sheet(-10, 60)))
  source.rename(2, "Bus stop")
  layout = Plan(source)
  [office, gym, stop] = layout.around.all.map(it => it.bounds) else panic("not three parts")

  // With the landmark's own 2 mm, 271 units now take 259 mm.
  expect (office.width(), gym.width(), gym.height()) == (1242, 1233, 1146)
  expect stop.right < office.left and layout.around.all[2].symbol == :ring
  expect layout.row_for("gym") is some(row) and row.key == "zz" and row.swatches == [:area(:grid)]
  source.delete(2)
  expect source == before
}

test "landmarks that go further and further out are refused in the end, with a reason" {
  var source = Drawing { ..drawing_of([rooms]), scale: 30 }
  for _ in 0..20 {
    layout = Plan(source)
    part = Board { source, layout }.landmark(Vec(0, 0)) catch e {
      expect e.message == "That's too far from the rest of the plan."
      return
    }

    source.add(part)
  }

  panic("none was refused")
}
