import ../rules/braille
import ../rules/texture
import ../samples/samples { Sample }
import ./fixtures { drawing_of, hemmed_in_room, in_rooms, messages, rooms, thick_walled_rooms }
import ./legend_pages
import ./pages

// The frame on A4 is 259 mm wide, so this wall makes the numbers millimetres.
const ruler = "wall line 0,120 259,120"

fn about(lines: [Str]) -> List<Text> { messages(drawing_of(lines + [ruler])) }

test "the samples open with nothing to mend" { expect messages(each(Sample.all).open()) == [] }

test "a clash names both rooms, and is marked on the wall between them" {
  var source = drawing_of(["area rect 0 0 50 50 Hall", "area rect 50 0 60 50 Shop", ruler])
  source.textures = Map.of(["hall", "shop"], label => (Text(label), texture.Texture.dots))
  expect messages(source) == ["Hall touches Shop, and both are coarse dots."]
  expect find(source, Plan(source))[0].at?.point().x == 690
}

test "a crowded pair is given with its gap" {
  expect about(["area rect 0 0 50 50 Hall", "wall line 53,0 53,50"])
    == ["Hall and Wall 2 are 1.7 mm apart."]
  expect about(["wall line 0,0 50,0 50,3 0,3"]) == ["Wall 1 comes within 1.4 mm of itself."]
  expect about(["route line 0,0 50,0 9,0 Way"]) == ["Way runs back over itself."]
  expect about(["route line 9,0 9,120 50,120 Way"]) == ["Way and Wall 2 overlap."]
}

test "an area may be too thin for a finger, or too small for its texture" {
  expect about(["area rect 50 0 4 50 Shelf"]) == ["Shelf is 3.0 mm across."]
  expect about(["area rect 50 0 8 8 Bin"]) == ["Bin has no room for its texture."]
}

test "one level line isn't a texture, even when two routes cut it in three" {
  routes = ["route line 50,0 50,50 Way", "route line 110,0 110,50 Way", ruler]
  var source = drawing_of(["area rect 10 22 150 7 Hall"] + routes)
  source.textures["hall"] = :rows
  expect Plan(source).diagram.raised.strokes.count(it => it.width == 5) == 3
  expect messages(source)
    == List.filled(4, Text("Way crosses a wall with no doorway."))
      + ["Hall has no room for its texture."]
}

test "a doorway may be narrow, or in no wall" {
  expect about(["doorway line 9,120 12,120"]) == ["Doorway 1 is 3.0 mm wide."]
  expect about(["doorway line 9,0 30,0"]) == ["Doorway 1 opens no wall."]
}

test "a part with no key is reported, whether it lacks a name or room" {
  expect about(["area rect 0 0 50 50"]) == ["Area 1 isn't in the legend."]
  expect about(["landmark circle 59 10 1 Tap", "wall rect 50 1 18 18"])
    == ["Tap has no key on the diagram."]
}

test "whatever the braille leaves out is reported" {
  expect about(["area rect 0 0 50 50 £ shop"]) == ["“£ shop” is written without £."]
  name = "a/".repeat(60)
  expect about(["area rect 0 0 50 50 {name}"]) == ["“{name}” is cut short."]
}

test "a doorway that's drawn across its wall is as wide as the gap that it cuts" {
  expect about(["wall line 0,20 100,20", "doorway line 50,10 50,30"])
    == ["Doorway 2 is 2.4 mm wide."]
}

test "a doorway is called narrow just when the gap on the sheet is" (
  degrees: u16,
  length: u8,
  finger_spacing: drawing.FingerSpacing,
) {
  arm = Vec.toward(F64(degrees).to_radians()) * (F64(length % 20) + 0.5) / 2.0
  door = "doorway line {50.0 - arm.x},{120.0 - arm.y} {50.0 + arm.x},{120.0 + arm.y}"
  source = Drawing { ..drawing_of([door, ruler]), finger_spacing }
  layout = Plan(source)
  [left, right] = layout.diagram.raised.strokes else panic("the wall isn't in two")
  spare = right.from.x - left.to.x - left.width - finger_spacing * 10

  // The ends of the wall are rounded to the sheet's unit.
  if spare.abs() > 1 {
    expect find(source, layout).any(it => it.kind == :narrow_door) == (spare < 0)
  }
}

test "a hall's corridor that falls between two rows of dots is reported" {
  hall = "area polygon 0,0 50,0 50,20 200,20 200,26 50,26 50,50 0,50 Hall"
  dots = Plan(drawing_of([hall, ruler])).diagram.raised.strokes.filter(it => it.width == 20)
  expect dots.all(dot => dot.from.x < 700)
  expect about([hall]) == ["Hall has a stretch with no texture."]
}

test "a title that fits the diagram, but not the legend's heading, is reported" {
  title = "Rehabilitationseinrichtungen Verwaltungsgebäude Empfangsbereich Obergeschossplan"
  source = Drawing { ..drawing_of(["area rect 0 0 9 9 Hall"]), title, is_landscape: false }
  expect not pages.is_cut_off(source.page(), title, pages.margin)
  expect messages(source) == ["“Key: {title}” is cut short."]
}

test "braille is called cut short just when a page lacks some of it" {
  (count, is_title) = (each(15..45), each(true, false))
  (title, name) = if is_title {
    ("qqqq ".repeat(count), "Hall")
  } else {
    ("Plan", "qqqq ".repeat(count))
  }

  var source = Drawing {
    ..drawing_of(["wall line 0,0 9,9 {name}"]),
    title,
    is_landscape: each(true, false),
  }

  if each(false, true) { source.choose_key(source.parts[0].label(), "101") }
  layout = Plan(source)
  sheets = if is_title { layout.pages() } else { copy layout.legend }
  is_whole = sheets.all(sheet => {
    words = sheet.raised.words.filter(word => word.cells.size > 2)
    words.sum(word => word.cells.count(cell => cell == braille.letter('q'))) == 4 * count
  })

  expect find(source, layout).any(it => it.message.ends_with("is cut short.")) == not is_whole
}

fn landmarks_named(names: [Str]) -> List<Text> {
  List.filled_by(
    names.size,
    i => "landmark circle {30 + i % 5 * 50} {60 + i / 5 * 20} 3 {names[i]}",
  )
}

test "a fifth name's landmark has the first's symbol and a warning, until a name is dropped" {
  lines = landmarks_named(["You are here", "Lift", "Toilet", "Desk", "Stairs down"])
  var source = drawing_of(["area rect 0 0 259 120 Hall", lines.join("\n")])
  [warning] = find(source, Plan(source)) else panic("not one warning")
  expect warning.kind.title == "Same symbol" and warning.parts == [5, 1]
  expect warning.message == "Stairs down has the same symbol as You are here, a ring."
  expect warning.at?.point().x == 2490

  source.parts[4].is_kept = false
  expect messages(source) == []
  expect Plan(source).row_for("stairs down")?.swatches == [legend_pages.Swatch.landmark(:square)]
}

test "a landmark with no name uses up a symbol, but is only reported as having no name" {
  expect about([landmarks_named(["", "Lift", "Toilet", "Desk", "Stairs"]).join("\n")])
    == ["Landmark 1 isn't in the legend."]
}

test "each name that has an earlier name's symbol gets one warning, which gives the first" (
  picks: List<u8>,
) {
  set_time_limit(120s)
  names = picks[..min(picks.size, 8)].map(it => "n{it % 12}")
    + ["n0", "n1", "n2", "n3", "n4", "n5", "n6", "n7", "n8"]
  source = drawing_of([landmarks_named(names.map(it => it[..])).join("\n")])

  // Names take the four symbols in turn.
  var order = List<Text>(), expected = List<Text>()
  for name in names {
    if order.has(name) { continue }
    if order.size >= 4 {
      symbol = ["ring", "triangle", "cross", "square"][order.size % 4]
      expected.push("{name} has the same symbol as {order[order.size % 4]}, a {symbol}.")
    }

    order.push(name)
  }

  found = find(source, Plan(source)).filter(it => it.kind == :same_symbol)
  expect found.map(it => it.message) == expected
}

fn blocked_at(lines: [Str]) -> List<(Int, Int)> {
  source = drawing_of(lines)
  find(source, Plan(source)).filter(it => it.kind == :blocked).filter_map(it => it.at.map(in_rooms))
}

test "a route is ringed wherever it crosses a wall" {
  expect blocked_at([rooms, "route line 30,30 200,30 200,90 30,90 Way"]) == [(130, 30), (130, 90)]
  expect blocked_at([rooms, "route line 30,30 130,60 200,60 Way"]) == [(130, 60)]
  expect blocked_at([rooms, "route line 30,60 130,60 Way"]) == []
  expect blocked_at([rooms, "line 30,60 200,60 Dropped"]) == []
}

test "each of two routes that cross in one place has its own warning" {
  expect blocked_at([rooms, "route line 30,60 200,60", "route line 99,30 161,90"])
    == [(130, 60), (130, 60)]
}

test "a thick wall gets one warning, and a pasted doorway opens only the line that it's on" {
  (way, door) = ("route line 30,60 200,60 Way", "doorway line 128,54 128,66")
  expect messages(drawing_of([thick_walled_rooms, way]))
    == ["Way crosses a wall with no doorway.", "Office and Gym are 2.0 mm apart."]
  expect blocked_at([thick_walled_rooms, way, door]) == [(131, 60)]
}

test "blocked routes come straight after symbols that are used again" {
  posts = landmarks_named(["A", "B", "C", "D", "E"]).join("\n")
  source = drawing_of([rooms, "route line 30,20 200,20", posts])
  expect find(source, Plan(source)).map(it => it.kind)[..3] == [:same_symbol, :blocked, :crowded]
}

test "the clinic's route is blocked without the doorway into the kitchen" {
  var source = Sample.clinic.open()
  source.parts[16].is_kept = false
  expect messages(source) == ["Route crosses a wall with no doorway."]
}

test "a key in another room comes straight after the keys that have no room" {
  tap = "landmark circle 29 20 1 Tap\nwall rect 20 11 18 18"
  source = drawing_of([hemmed_in_room, tap, "wall line 200,3 250,3"])
  expect find(source, Plan(source)).map(it => it.kind) == [:no_room, :strayed, :crowded]
}

test "a hall surrounds a room that shares its wall, but not one that juts out of it" {
  (gym, hall) = ("area rect 0 0 259 45 Gym", "area rect 0 45 259 75 Hall")
  expect messages(drawing_of([gym, hall, "area rect 120 45 20 30 Room 102"])) == []
  source = drawing_of([gym, hall, "area rect 120 39 20 30 Room 102"])
  expect find(source, Plan(source)).map(it => it.kind) == [:strayed]
}

test "warnings are listed by kind, whatever the order of their parts" {
  source = drawing_of([
    "area rect 0 0 60 60 £ shop",
    "area rect 200 0 40 40",
    "doorway line 100,100 120,100",
    "doorway line 9,120 12,120",
    "area rect 150 0 4 50 Shelf",
    "wall line 63,0 63,50",
    "landmark circle 179 89 1 Tap",
    "wall rect 170 80 18 18",
    "route line 30,45 30,90 Way",
    ruler,
  ])
  expect find(source, Plan(source)).map(it => it.kind.title) == [
    "Route blocked", "No room for a key", "Too close", "Too small", "Narrow doorway",
    "Stray doorway", "No name", "Missing from the braille",
  ]
}

test "a doorway that's half in each of two rooms' walls is as wide as its whole gap" {
  source = drawing_of([rooms, "doorway line 127,0 133,0"])
  expect messages(source) == []
  expect messages(Drawing { ..source, finger_spacing: 7 }) == ["Doorway 3 is 6.0 mm wide."]
}
