import ../rules/drawing { FingerSpacing }
import ../samples/samples { Sample }
import ./fixtures { drawing_of, in_rooms, messages, on_sheet, rooms, thick_walled_rooms }
import ./warnings

fn adding(source: Drawing, make: fn(Board) -> Part) -> Drawing {
  var next = copy source
  next.add(make(Board { source, layout: Plan(source) }))
  next
}

fn places(board: Board, corners: [Point]) -> List<(Int, Int)> {
  corners.map(it => in_rooms(board.on_sheet(it)))
}

fn doorway_ends(
  lines: [Str],
  x: F64,
  y: F64,
  finger_spacing: FingerSpacing = 4,
) -> List<(Int, Int)> {
  source = Drawing { ..drawing_of(lines), finger_spacing }
  board = Board { source, layout: Plan(source) }
  places(board, board.doorway(on_sheet(x, y)).corners).sorted()
}

// The parts whose lines a doorway has cut.
fn opened(source: Drawing) -> List<Int> {
  Plan(source).features
    .filter(it => it.has_walls() and it.lines.size > it.outline.size)
    .map(it => it.part)
}

test "a doorway is centred by the click, and its length follows the finger spacing" {
  expect doorway_ends([rooms], 133, 30) == [(130, 24), (130, 36)]
  expect doorway_ends([rooms], 60, 118, finger_spacing: 7) == [(51, 120), (69, 120)]
  expect doorway_ends([rooms, "wall line 20,20 80,100"], 46, 63) == [(46, 55), (54, 65)]
}

test "a doorway needs a kept wall within 5 mm" {
  expect doorway_ends([rooms], 125, 60) == [(130, 54), (130, 66)]
  expect doorway_ends([rooms], 124.8, 60) fails Refused { .. }
  expect doorway_ends([rooms, "line 60,0 60,99", "route line 61,9 61,99"], 60, 60) fails Refused {
    ..,
  }
}

test "a doorway slides away from its stretch's ends, or is centred on a short one" {
  expect doorway_ends([rooms], 132, 7) == [(130, 4), (130, 16)]
  expect doorway_ends([rooms], 128, 115) == [(130, 104), (130, 116)]
  expect doorway_ends([rooms, "wall line 50,60 68,60"], 51, 61) == [(53, 60), (65, 60)]
  expect messages(adding(drawing_of([rooms]), it => it.doorway(on_sheet(132, 7)))) == []
}

test "a stretch runs on through a corner that's no bend, but not past a room that shares it" {
  hall = "area polygon 100,0 259,0 259,120 90,120 0,120 0,0"
  expect doorway_ends([hall], 101, 1) == [(95, 0), (107, 0)]
  expect doorway_ends([hall], 91, 119) == [(85, 120), (97, 120)]
  expect doorway_ends([hall, "area rect 0 0 60 60"], 57, 1) == [(44, 0), (56, 0)]
}

test "a doorway opens each wall alongside within the finger spacing, at any later size" {
  lines = ["126", "134", "135"].map(x => "wall line {x},0 {x},120")
  source = adding(drawing_of([rooms, lines.join("\n")]), it => it.doorway(on_sheet(130, 60)))
  expect opened(Drawing { ..source, paper: each(:a4, :a3) }) == [0, 1, 2, 3]
}

test "a doorway cuts no more from a wall that runs into it than a pasted one would" {
  source =
    adding(drawing_of([rooms, "wall line 30,60 130,60"]), it => it.doorway(on_sheet(131, 62)))
  expect Plan(source).features[2].lines.map(it => in_rooms(it.to)) == [(128, 60)]
}

fn mended(source: Drawing) -> Drawing {
  crossing = warnings.find(source, Plan(source))[0].crossing else panic("no route is blocked")
  adding(source, it => it.doorway_for(crossing))
}

test "a crossing's doorway is centred on it, even by a corner, and opens a thick wall" {
  source = mended(drawing_of([rooms, "route line 30,7 200,7 Way"]))
  expect places(Board { source, layout: Plan(source) }, source.parts[3].corners).sorted()
    == [(130, 1), (130, 13)]
  expect messages(mended(drawing_of([thick_walled_rooms, "route line 30,60 200,60 Way"])))
    == ["Office and Gym are 2.0 mm apart."]
}

fn landing(x: F64, y: F64) -> (Int, Int) {
  source = drawing_of([
    rooms,
    "landmark circle 30 60 3",
    "landmark circle 37 60 3",
    "doorway line 130,60 130,72",
    "circle 200 20 3",
  ])
  board = Board { source, layout: Plan(source) }
  previous = board.route_point(on_sheet(100, 60), none)
  in_rooms(board.on_sheet(board.route_point(on_sheet(x, y), previous)))
}

test "a route's point goes to the nearest kept centre within 5 mm, even if the leg then slants" {
  expect landing(32, 62) == (30, 60) and landing(34, 62) == (37, 60)
  expect landing(133, 62) == (130, 66) and landing(130, 60.8) == (130, 60)
  expect landing(201, 21) == (201, 21)
}

test "a leg within 10 degrees of level or upright is made so" {
  expect landing(200, 77) == (200, 60) and landing(200, 78) == (200, 78)
  expect landing(92, 10) == (100, 10) and landing(91, 10) == (91, 10)
}

test "a landmark outside the building shrinks the rooms, and leaves their choices" {
  var before = drawing_of([rooms])
  before.choose_key("gym", "zz")
  before.textures["gym"] = :grid
  var source = adding(before, it => it.landmark(on_sheet(-10, 60)))
  source.rename(2, "Bus stop")
  layout = Plan(source)
  [office, gym, stop] = layout.features.map(it => it.bounds) else panic("not three parts")

  // With the landmark's own 2 mm, 271 units now take 259 mm.
  expect (office.width(), gym.width(), gym.height()) == (1242, 1233, 1146)
  expect stop.right < office.left and layout.features[2].symbol == :ring
  expect layout.row_for("gym") is some(row) and row.key == "zz" and row.swatches == [:area(:grid)]
  source.delete(2)
  expect source == before
}

test "landmarks that go further and further out are refused in the end, with a reason" {
  var source = Drawing { ..drawing_of([rooms]), scale: 30 }
  for _ in 0..20 {
    layout = Plan(source)
    part = Board { source, layout }.landmark(Vec(0, 0)) catch e {
      expect e.message == "That's too far from the rest of the plan."
      return
    }

    source.add(part)
  }

  panic("none was refused")
}

// Drags one handle of the last shape, and gives that shape's corners.
fn dragged(lines: [Str], corner: Int, x: F64, y: F64) -> List<(Int, Int)> {
  source = drawing_of([rooms] + lines)
  board = Board { source, layout: Plan(source) }
  handle = board.handles().filter(it => it.part == source.parts.size - 1)[corner]
  places(board, board.moved(handle, on_sheet(x, y)).corners)
}

test "each kept landmark, doorway and point of a route has a handle, and nothing else does" {
  var source = drawing_of([
    rooms,
    "wall line 9,9 9,99",
    "landmark rect 20 20 10 30",
    "doorway line 130,50 130,70",
    "route line 30,90 60,90 60,100",
    "landmark circle 200 60 3",
  ])
  source.parts[6].is_kept = false
  expect Board { source, layout: Plan(source) }.handles().map(it => (it.part, in_rooms(it.at)))
    == [(3, (25, 35)), (4, (130, 60)), (5, (30, 90)), (5, (60, 90)), (5, (60, 100))]
}

test "a landmark keeps its shape when it's moved" {
  expect dragged(["landmark polygon 20,20 30,20 30,50"], 0, 105, 75)
    == [(100, 60), (110, 60), (110, 90)]
}

test "a doorway keeps its length and lands as a click would, or else is refused" {
  door = each("doorway line 130,50 130,70", "doorway rect 129 50 2 20")
  expect dragged([door], 0, 60, 3) == [(50, 0), (70, 0)]
  expect dragged([door], 0, 133, 6).sorted() == [(130, 4), (130, 24)]
  expect dragged([door], 0, 60, 60) fails Refused { .. }
}

test "a point of a route lands as a click would, and the others stay" {
  lines = ["landmark circle 200 20 3", "route line 30,60 100,60 100,100"]
  expect dragged(lines, 1, 110, 65) == [(30, 60), (110, 60), (100, 100)]
  expect dragged(lines, 2, 197, 22) == [(30, 60), (100, 60), (200, 20)]
  expect dragged(lines, 0, 30, 65) == [(30, 65), (100, 60), (100, 100)]
  expect dragged(["route polygon 30,60 100,60 30,100"], 0, 33, 50)[0] == (30, 50)
  expect dragged(["route line 30,60 100,60"], 1, 30, 60) fails Refused { .. }
}

// A click anywhere on wide A4.
data Click { x: u8, y: u8 }

fn Click.at(self) -> Vec { Vec(F64(@x) * 2970.0, F64(@y) * 2100.0) / 255.0 }

type Edit =
  | landmark(Click)
  | doorway(Click)
  | route(Click, Click, Click)
  | move(u8, Click)
  | delete(u8)

fn Edit.apply(self, edit source: Drawing) {
  (before, layout) = (copy source, Plan(source))
  board = Board { source: before, layout }
  handles = board.handles()
  match self {
    :landmark(click) => source.add(board.landmark(click.at()))
    :doorway(click) => source.add(board.doorway(click.at()))
    :route(a, b, c) => {
      var points = List<Point>()
      for click in [a, b, c] { points.push(board.route_point(click.at(), points.last())) }

      source.add(route(points))
    }
    :move(pick, click) => {
      handle = handles[Int(pick) % handles.size]
      source.move(handle.part, board.moved(handle, click.at()))
    }
    :delete(pick) => source.delete(handles[Int(pick) % handles.size].part)
  }
}

fn blocked(source: Drawing) -> List<Crossing> {
  warnings.find(source, Plan(source)).filter_map(it => it.crossing)
}

test "a sheet keeps the rules however it's marked up, and each doorway that's offered works" (
  edits: List<Edit>,
  finger_spacing: FingerSpacing,
) {
  set_time_limit(240s)
  before = Drawing { ..Sample.clinic.open(), finger_spacing }
  var source = copy before
  for step in edits[..min(edits.size, 4)] {
    _ = step.apply(edit source) catch _ { continue }
  }

  expect source.parts.filter(it => not it.is_movable())
    == before.parts.filter(it => not it.is_movable())
  plan.expect_rules(source)

  crossing = blocked(source).first() else return
  mended_layout = Plan(adding(source, it => it.doorway_for(crossing)))
  place = mended_layout.fit.to_sheet(Plan(source).fit.to_drawing(Vec.of(crossing.at)))
  expect mended_layout.features
    .filter(it => it.part == crossing.wall)[0].lines
    .all(line => { line.distance_to(place) > 15.0 })
}
