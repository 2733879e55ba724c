import ./shapes
import ./svg_fixtures {
  Thing, empty_office, first_corners, gym, in_office, names_of, room_101, ways_to_declare,
  with_rooms,
}
import ./svg_reader { Picture, read }

// Each of these takes the origin to (96, 96).
const moves = [
  "transform='translate(96 96)'",
  "transform='translate(96px,96px)'",
  "transform='translate(1in, 1in)'",
  "transform='rotate(180deg 48 48)'",
  "transform='rotate(0.5turn) translate(-96 -96)'",
  "transform='rotate(180)' transform-origin='48 48'",
  "transform='rotate(180)' style='transform-origin: 48px 48px'",
  "style='fill: red; transform: translate(96px, 96px)'",
]

test "however a shape is moved, it's in its true place or else is counted as left out" {
  move = each(moves)
  source = if each(true, false) { "<line x2='5' {move}/>" } else { "<g {move}><line x2='5'/></g>" }
  expected: List<(Int, Int)> = if read(source).skipped == 1 { [] } else { [(96, 96)] }
  expect first_corners(source) == expected
}

test "a toilet that CSS moves to the next room is left out and counted" {
  (group, own) = each(
    ("", "class='b'"),
    ("class='b'", ""),
    ("", "style='translate: 200px 0'"),
    ("", "style='x: 210px'"),
  )
  sheet = "<style>.b \{ transform: translate(200px, 0) \}</style>"
  toilet = "<g {group}><rect id='Toilet' {own} x='10' y='70' width='40' height='40'/></g>"
  picture = with_rooms(2, "{room_101}{gym}{sheet}{toilet}")
  expect names_of(picture) == ["Room 101", "Gym"] and picture.skipped == 1
}

test "a toilet that CSS leaves where it is comes in, in a picture that CSS sizes" {
  source = `<svg style="width: 100%"><rect id="Toilet" x="10" y="70" width="40" height="40"`
    + ` style="transform: none; stroke-width: 2px"/></svg>`
  expect first_corners(source) == [(10, 70)] and read(source).skipped == 0
}

test "a gym that CSS widens is left out and counted" {
  picture = read(
    `<svg><rect id="Hall" width="130" height="120"/>`
      + `<rect id="Gym" x="130" width="10" height="120" style="width:129px"/></svg>`
  )
  expect names_of(picture) == ["Hall"] and picture.skipped == 1
}

test "a style that moves nothing leaves a shape in" {
  style = each("text-transform: uppercase", "transform: none", "transform-origin: center")
  expect first_corners("<line x2='5' style='{style}'/>") == [(0, 0)]
  expect first_corners("<svg style='transform: scale(2)'><line x2='5'/></svg>") == [(0, 0)]
}

const all_but_spans = "rect shifted turned circle ellipse path line polygon group link text"
const rects = "rect shifted turned"

// Each declaration has the things that Chromium moves, turns or resizes for it.
const css_effects = [
  ("transform", "translate(5px)", all_but_spans),
  ("transform", "translateY(50%)", all_but_spans),
  ("-webkit-transform", "scale(2)", all_but_spans),
  ("translate", "0 5px", all_but_spans),
  ("rotate", "0 0 1 5deg", all_but_spans),
  ("scale", "1 2", all_but_spans),
  ("offset-path", "circle(9px)", all_but_spans),
  ("offset", "circle(9px)", all_but_spans),
  ("transform", "none", "shifted turned"),
  ("transform", "translate(0, 0)", "shifted turned"),
  ("transform", "rotate(30deg)", "rect shifted circle ellipse path line polygon group link text"),
  ("transform-origin", "center", "turned"),
  ("transform-origin", "0", "turned"),
  ("transform-box", "fill-box", "turned"),
  ("x", "50px", rects),
  ("y", "initial", rects),
  ("width", "50%", rects),
  ("height", "calc(30px + 1px)", rects),
  ("inline-size", "50px", rects),
  ("block-size", "50px", rects),
  ("cx", "50px", "circle ellipse"),
  ("cy", "50px", "circle ellipse"),
  ("r", "3px", "circle"),
  ("rx", "3px", "ellipse"),
  ("ry", "3px", "ellipse"),
  ("d", `path("M0 0h5v5z")`, "path"),
  ("x", "10px", ""),
  ("width", "20px", ""),
  ("translate", "0px 0px", ""),
  ("rotate", "none", ""),
  ("scale", "1", ""),
  ("offset-path", "none", ""),
  ("transform-origin", "left top", ""),
  ("transform-box", "view-box", ""),
  ("stroke-width", "9px", ""),
]

test "just what CSS moves, turns or resizes is left out and counted, however that's declared" {
  set_time_limit(120s)
  (property, value, moved) = each(css_effects)
  thing = each(Thing.all.filter(it => it.is_readable))
  (attributes, sheet) = each(ways_to_declare(property, value, "b")[1..])
  expected = if moved.words().list().has(thing.name) {
    Picture { ..with_rooms(1, ""), skipped: 1 }
  } else {
    with_rooms(1, thing.given(""))
  }

  expect with_rooms(1, "<style>{sheet}</style>{thing.given(attributes)}") == expected
}

test "CSS on the whole picture does no harm, and no other selector is followed" {
  (property, value, _) = each(css_effects)
  (declared, gym_room) = ("{property}: {value}", "<rect id='Gym' width='9' height='9'/>")
  source = each(
    "<svg style='{declared}'>{gym_room}</svg>",
    "<svg class='b'><style>.b \{ {declared} \}</style>{gym_room}</svg>",
    "<style>.b \{ {declared} \}</style><div class='b'><svg>{gym_room}</svg></div>",
    "<svg><style>#Gym, svg rect \{ {declared} \}</style>{gym_room}</svg>",
  )
  expect read(source) == read(gym_room)
}

test "a shape that's sized only by CSS is counted as left out" {
  picture = read("""
    <svg><rect id="Hall" width="130" height="120"/><rect id="Gym" x="130" style="width:129px;height:120px"/></svg>
    """)
  expect picture.skipped == 1
  expect shapes.to_parts(picture.shapes).map(it => it.name) == ["Hall"]
}

test "whichever of a shape's sizes only CSS gives, by whatever selector, it's counted" {
  (element, size, others) = each(
    ("rect", "width", "height='9'"),
    ("rect", "height", "width='9'"),
    ("circle", "r", ""),
    ("ellipse", "rx", "ry='9'"),
    ("ellipse", "ry", "rx='9'"),
    ("path", "d", ""),
  )
  (value, nothing) = if size == "d" { ("path('M0 0h9v9z')", "") } else { ("9px", "0") }
  declared = "{size}: {value.replace("'", "&apos;")}"
  (style, sheet) = if each(true, false) {
    (declared, Text(""))
  } else {
    rule = "{each(".gym", "#Gym", "svg > [id]", ".a, *")} \{ {declared} \}"
    ("", if each(true, false) { rule } else { "@media (min-width: 1px) \{ {rule} \}" })
  }

  unset = if each(true, false) { "" } else { "{size}='{nothing}'" }
  shape = "<{element} id='Gym' class='gym' style='{style}' {others} {unset} */>"
  office = read(empty_office)
  expect in_office(shape.replace("*", ""), sheet) == Picture { ..office, skipped: 1 }
  expect in_office(shape.replace("*", "visibility='hidden'"), sheet) == office
}

test "a shape isn't counted if it has its own size, or if nothing gives it one" {
  sheet = ".wide \{ width: 9px \} rect \{ stroke-width: 2px \}"
  shape = each("<rect/>", "<rect class='wide' width='9' height='9'/>", "<circle class='wide'/>")
  expect in_office(shape, sheet).skipped == 0
}
