import ../layout/plan { Plan }
import ../rules/drawing { Drawing, Part }

fn first_corners(source: Str) -> List<(Int, Int)> {
  read(source).shapes.map(shape => (shape.points[0].point().x, shape.points[0].point().y))
}

test "each kind of shape is read, with or without an svg round it" {
  source = each("", "<?xml version='1.0'?><svg>") + """
    <rect x="1px" y="2" width="5" height="5"/><circle cx="9" cy="9" r="4"/>
    <ellipse rx="3" ry="7"/><line x1="4" x2="8"/>
    <polyline points="1,1 2,2 3,1"/><polygon points="6,6 2,2 3,1"/><path d="M7 7h1"/>
    """
  expect first_corners(source) == [(1, 2), (9, 5), (0, -7), (4, 0), (1, 1), (6, 6), (7, 7)]
  expect read(source).shapes.map(it => it.is_closed)
    == [true, true, true, false, false, true, false]
}

test "transforms apply from the inside out, and end with their group" {
  source = """
    <svg><g transform="translate(100), scale(2)"><line x1="10" transform="rotate(90 5 0)"/></g>
    <line x1="1" y1="1" transform="matrix(1 2 3 4 5 6)"/></svg>
    """
  expect first_corners(source) == [(110, 10), (9, 12)]
}

test "names come from titles, writing and ids" {
  picture = read("""
    <svg><title>My  flat</title>
    <rect id="outer_wall" width="90" height="90"/>
    <rect id="a" width="40" height="40"/><text x="9" y="9"><tspan>Tea</tspan> <tspan>room</tspan></text>
    <rect id="b" x="50" width="9" height="9"><title>Pots &amp; pans</title></rect>
    <rect id="rect812" y="50" width="9" height="9"/></svg>
    """)
  expect picture.title == "My flat"
  expect names_of(picture) == ["outer wall", "Tea room", "Pots & pans", ""]
}

test "what's hidden is left out, and what can't be read is counted" {
  picture = read("""
    <svg><defs><circle r="1"/></defs><g style="display: none"><circle r="1"/></g>
    <use href="#a"/><rect width="100%" height="9"/><path d="M1"/><circle r="2"/></svg>
    """)
  expect picture.shapes.size == 1 and picture.skipped == 3
}

const scraps = [
  "<svg>",
  "</svg>",
  "<g transform='scale(1e200)'>",
  "<g transform='scale(0)'>",
  "</g>",
  "<title>",
  "</title>",
  "<text>",
  "<tspan y='1'>",
  "</text>",
  "é",
  "<rect width='5' height='5'>",
  "</rect>",
  "<path d='M0 0A1e-300 1 0 0 0 1e9 5z'/>",
  "<path d='M0 0A1e300 1e300 0 1 0 1 0'/>",
  "<circle/>",
  "<path d='M0 0H1e300V9z M1 0h5v0z M0 0h0z'/>",
  "<style>",
  "</style>",
  ".a\{display:none",
  "@media all\{",
  "\}",
  "<g class='a'>",
  "<text visibility='hidden'>",
  "<tspan visibility='visible'>",
]

test "jumbled markup is read or refused, and never panics" (picks: List<u8>) {
  source = picks.map(pick => scraps[Int(pick) % scraps.size]).join("")
  parts = shapes.to_parts(read(source).shapes) catch _ { return }
  expect not parts.is_empty()
}

// These are in two rows.
const room_corners = [(0, 0), (130, 0), (0, 120), (130, 120)]

// Reads the first `count` of those rooms, which have no names, and then some more markup.
fn with_rooms(count: Int, markup: Str) -> Picture {
  rooms = room_corners[..count].map(((x, y)) => "<rect x='{x}' y='{y}' width='130' height='120'/>")
  read("<svg>{rooms.join("")}{markup}</svg>")
}

fn names_of(picture: Picture) -> List<Text> { picture.shapes.map(it => it.name) }

fn names_with(writing: Str) -> List<Text> { names_of(with_rooms(room_corners.size, writing)) }

test "writing that has a place for each letter names the room that it's in" {
  expect names_with("<text x='140 145 150' y='10'>Gym</text>") == ["", "Gym", "", ""]
}

test "writing names the room that it starts in, however its place is given" {
  room = each(0..room_corners.size)
  var on_text = "", on_span = ""
  for (axis, at) in [("x", room_corners[room].0 + 30), ("y", room_corners[room].1 + 30)] {
    attributes = each(
      " {axis}='{at}'",
      " {axis}='{at}px, {at + 4}px'",
      " d{axis}='{at}'",
      " {axis}='{at - 35}' d{axis}='35 1'",
    )
    if each(true, false) { on_text.add(attributes) } else { on_span.add(attributes) }
  }

  var expected = List.filled(room_corners.size, Text(""))
  expected[room] = "Gym"
  expect names_with("<text{on_text}> <tspan{on_span}>Gym</tspan></text>") == expected
}

test "writing whose place can't be worked out names nothing" {
  writing = each("<text x='75%' y='9'>Gym</text>", "<text><textPath>Gym</textPath></text>")
  expect names_with(writing) == ["", "", "", ""]
}

// Each part's name, and its key if all are kept.
fn keyed(picture: Picture) -> List<Text> {
  parts = shapes.to_parts(picture.shapes) catch e { panic("it can't be read") }
  layout = Plan(Drawing { title: "", parts: parts.map(it => Part { ..it, is_kept: true }) })
  parts.map(it => "{it.name}: {layout.row_for(it.label())?.key else ""}")
}

test "spans on one line join as a browser shows them, so each room has its own number" {
  (first, expected) = each(
    (`<text x="30" y="50">Room 1<tspan>12</tspan></text>`, "Room 112: 112"),
    (`<text x="30" y="50">Room 12<tspan font-size="8">b</tspan></text>`, "Room 12b: rb"),
    (`<text x="30" y="50">Room <tspan>7</tspan></text>`, "Room 7: 7"),
    (`<text><tspan x="30" y="50">T</tspan><tspan x="38" y="50">oilet</tspan></text>`, "Toilet: to"),
    (`<text x="30" y="50">Staff<tspan x="30" dy="1.2em">room</tspan></text>`, "Staff room: sr"),
    (`<text x="30" y="50">Staff<tspan x="30" y="68">room</tspan></text>`, "Staff room: sr"),
  )
  expect keyed(with_rooms(2, first + `<text x="160" y="50">Room 12</text>`))
    == [expected, "Room 12: 12"]
}

test "a span that's placed in another room names that room" {
  picture = with_rooms(2, `<text y="50"><tspan x="30">101</tspan><tspan x="160">102</tspan></text>`)
  expect keyed(picture) == ["101: 101", "102: 102"]
}

const room_101 = `<text x="30" y="50">Room 101</text>`
const gym = `<text x="160" y="50">Gym</text>`

test "what's written in a room beats an editor's name for it, but not its own title" {
  attribute = each("data-name", "inkscape:label")
  left = "<rect width='130' height='120' {attribute}='Rectangle 12'>"
  right = "</rect><rect x='130' width='129' height='120' {attribute}='Rectangle 13'/>"
  expect keyed(read("<svg>{left}{right}{room_101}{gym}</svg>")) == ["Room 101: 101", "Gym: gy"]
  expect keyed(read("<svg>{left}{right}{room_101}</svg>")) == ["Room 101: 101", "Rectangle 13: 13"]
  expect names_in("<svg>{left}<title>Office</title>{right}{room_101}{gym}</svg>")
    == ["Office", "Gym"]
}

test "of all the names that a shape has, it takes the best" {
  ranked = ["Title", "Aria", "Writing", "Group", "Inkscape", "Data", "Id"]
  var given = List<Text>()
  for name in ranked {
    given.push(if each(true, false) { name } else { "" })
  }

  [title, aria, writing, group, inkscape, data, id] = given else panic("there are seven")
  labels = [("aria-label", aria), ("inkscape:label", inkscape), ("data-name", data), ("id", id)]
  attributes = labels.filter(it => not it.1.is_empty()).map(it => "{it.0}='{it.1}'").join(" ")
  shape = "<rect width='9' height='9' {attributes}><title>{title}</title></rect>"
  expect names_in(
    "<svg><g>{shape}<text x='1' y='5'>{writing}</text><title>{group}</title></g></svg>"
  ) == [given.first_where(it => not it.is_empty()) else ""]
}

// None of these moves its letters up or down. They go in place of the star.
const level_spans = [
  "*",
  "<tspan>*</tspan>",
  "<a><tspan font-size='8'><tspan baseline-shift='baseline'>*</tspan></tspan></a>",
  "<!-- kerned --><![CDATA[*]]>",
  "<tspan x='200'>*</tspan>",
  "<tspan x='190 195' y='50.00001px'>*</tspan>",
  "<tspan y='45' dy='5'>*</tspan>",
  "<tspan dx='-2'>*</tspan>",
  "<tspan dx='2' dy='0'>*</tspan>",
  "<tspan dx='0.1em' dy='0em'>*</tspan>",
  "<tspan dx='1pt'>*</tspan>",
  "<tspan x='75%'>*</tspan>",
]

test "however a line is split into spans within one room, that room has the same name" (
  forms: List<u8>,
) {
  line = each("Room 112", "12b  Tea room ", "101")

  // The line is hard against a wall or a desk, so a slip in following it would cross over.
  start = each("x='130.5'", "x='179'", "x='259.5' text-anchor='end'")
  var markup = "", rest = line
  for form in forms {
    if rest.is_empty() { break }
    size = min(Int(form) % 5, rest.size)
    span = if rest == line { "*" } else { level_spans[Int(form) % level_spans.size] }
    markup.add(span.replace("*", rest[..size]))
    rest = rest[size..]
  }

  desk = "<rect x='180' y='45' width='6' height='9'/>"
  hall = "<rect x='260' width='50' height='120'/>"
  picture = with_rooms(2, "{desk}{hall}<text {start} y='50'>{markup}{rest}</text>")
  expect names_of(picture) == ["", line.words().list().join(" "), "", ""]
}

test "a span at another height starts a new word, and so does another text" {
  second = each(
    "<tspan y='31'>2</tspan>",
    "<tspan dy='-3'>2</tspan>",
    "<tspan x='10' dy='1.2em'>2</tspan>",
    "<tspan dy='14pt'>2</tspan>",
    "<tspan y='2em'>2</tspan>",
    "<tspan baseline-shift='super'>2</tspan>",
    "<tspan style='baseline-shift: -30%'><tspan>2</tspan></tspan>",
    "</text><text x='20' y='30'>2",
  )
  expect names_with("<text x='10' y='30'>1{second}</text>") == ["1 2", "", "", ""]
}

test "what follows a span is at that span's height, unless only its baseline was shifted" {
  expect names_with("<text y='30'>1<tspan dy='1em'>2</tspan>3</text>")[0] == "1 23"
  expect names_with("<text y='30'>1<tspan baseline-shift='sub'>2</tspan>3</text>")[0] == "1 2 3"
  expect names_with("<text y='2em' dy='9'>1<tspan y='2em' dy='9'>2</tspan></text>")[0] == "12"
}

test "a later span names the room that it's placed in, however its place is given" {
  room = each(1..room_corners.size)
  var place = ""
  for (axis, step) in [("x", room_corners[room].0), ("y", room_corners[room].1)] {
    ways = [" {axis}='{20 + step}'", " d{axis}='{step}'", " {axis}='{25 + step}px' d{axis}='-5'"]
    if step > 0 or each(true, false) { place.add(each(ways)) }
  }

  var expected: List<Text> = ["101", "", "", ""]
  expected[room] = "102"
  expect names_with("<text x='20' y='20'>101<tspan{place}>1<tspan>0</tspan></tspan>2</text>")
    == expected
}

test "a span that's outside every shape goes on with its text, unless it has a y of another height" {
  (place, name) =
    each(("x='261' y='230'", "101"), ("x='261'", "101"), ("dy='20'", "10 1"), ("y='250'", "10"))
  expect names_with("<text x='250' y='230'>10<tspan {place}>1</tspan></text>") == ["", "", "", name]
}

test "a description, which is never shown, is no part of a line" {
  expect names_with("<text x='9' y='9'>10<desc>Seats 30</desc>1</text>") == ["101", "", "", ""]
}

test "a transform in pixels moves a shape both ways" {
  expect first_corners("<line x2='5' transform='translate(10px, 20px)'/>") == [(10, 20)]
}

// Each of these takes the origin to (96, 96).
const moves = [
  "transform='translate(96 96)'",
  "transform='translate(96px,96px)'",
  "transform='translate(1in, 1in)'",
  "transform='rotate(180deg 48 48)'",
  "transform='rotate(0.5turn) translate(-96 -96)'",
  "transform='rotate(180)' transform-origin='48 48'",
  "transform='rotate(180)' style='transform-origin: 48px 48px'",
  "style='fill: red; transform: translate(96px, 96px)'",
]

test "however a shape is moved, it's in its true place or else is counted as left out" {
  move = each(moves)
  source = if each(true, false) { "<line x2='5' {move}/>" } else { "<g {move}><line x2='5'/></g>" }
  expected: List<(Int, Int)> = if read(source).skipped == 1 { [] } else { [(96, 96)] }
  expect first_corners(source) == expected
}

test "a toilet that CSS moves to the next room is left out and counted" {
  (group, own) = each(
    ("", "class='b'"),
    ("class='b'", ""),
    ("", "style='translate: 200px 0'"),
    ("", "style='x: 210px'"),
  )
  sheet = "<style>.b \{ transform: translate(200px, 0) \}</style>"
  toilet = "<g {group}><rect id='Toilet' {own} x='10' y='70' width='40' height='40'/></g>"
  picture = with_rooms(2, "{room_101}{gym}{sheet}{toilet}")
  expect names_of(picture) == ["Room 101", "Gym"] and picture.skipped == 1
}

test "a toilet that CSS leaves where it is comes in, in a picture that CSS sizes" {
  source = `<svg style="width: 100%"><rect id="Toilet" x="10" y="70" width="40" height="40"`
    + ` style="transform: none; stroke-width: 2px"/></svg>`
  expect first_corners(source) == [(10, 70)] and read(source).skipped == 0
}

test "a gym that CSS widens is left out and counted" {
  picture = read(
    `<svg><rect id="Hall" width="130" height="120"/>`
      + `<rect id="Gym" x="130" width="10" height="120" style="width:129px"/></svg>`
  )
  expect names_of(picture) == ["Hall"] and picture.skipped == 1
}

test "a style that moves nothing leaves a shape in" {
  style = each("text-transform: uppercase", "transform: none", "transform-origin: center")
  expect first_corners("<line x2='5' style='{style}'/>") == [(0, 0)]
  expect first_corners("<svg style='transform: scale(2)'><line x2='5'/></svg>") == [(0, 0)]
}

// Attributes go in place of the star. A thing that isn't readable is always counted as left out.
table Thing | is_readable: Bool | markup: Str {
  rect      | true              | "<rect id='Lift' x='10' y='10' width='20' height='30' */>"
  shifted   | true              | "<rect x='10' y='10' width='20' height='30' transform='translate(3)' */>"
  turned    | true              | "<rect x='10' y='10' width='20' height='30' transform='rotate(30)' */>"
  circle    | true              | "<circle cx='10' cy='10' r='5' */>"
  ellipse   | true              | "<ellipse cx='10' cy='10' rx='5' ry='7' */>"
  path      | true              | "<path d='M10 10h20v30z' *><title>Lift</title></path>"
  line      | true              | "<line x1='10' y1='10' x2='20' y2='30' */>"
  polygon   | true              | "<polygon points='10,10 20,30 5,5' */>"
  group     | true              | "<g *><a><rect x='10' y='10' width='20' height='30'/></a></g>"
  link      | true              | "<a *><rect x='10' y='10' width='20' height='30'/></a>"
  text      | true              | "<text x='10' y='30' *>Lift<tspan>shaft</tspan></text>"
  span      | true              | "<text x='10' y='30'><tspan *>Lift</tspan></text>"
  image     | false             | "<image href='a.png' */>"
  scaled    | false             | "<g style='transform: scale(2)'><circle r='2'/></g>"
  inner_svg | false             | "<svg *><circle r='2'/></svg>"
}

fn Thing.takes_attributes(self) -> Bool { @markup.has('*') }

fn Thing.given(self, attributes: Str) -> Text { @markup.replace("*", attributes) }

const all_but_spans = "rect shifted turned circle ellipse path line polygon group link text"
const rects = "rect shifted turned"

// Each declaration has the things that Chromium moves, turns or resizes for it.
const css_effects = [
  ("transform", "translate(5px)", all_but_spans),
  ("transform", "translateY(50%)", all_but_spans),
  ("-webkit-transform", "scale(2)", all_but_spans),
  ("translate", "0 5px", all_but_spans),
  ("rotate", "0 0 1 5deg", all_but_spans),
  ("scale", "1 2", all_but_spans),
  ("offset-path", "circle(9px)", all_but_spans),
  ("offset", "circle(9px)", all_but_spans),
  ("transform", "none", "shifted turned"),
  ("transform", "translate(0, 0)", "shifted turned"),
  ("transform", "rotate(30deg)", "rect shifted circle ellipse path line polygon group link text"),
  ("transform-origin", "center", "turned"),
  ("transform-origin", "0", "turned"),
  ("transform-box", "fill-box", "turned"),
  ("x", "50px", rects),
  ("y", "initial", rects),
  ("width", "50%", rects),
  ("height", "calc(30px + 1px)", rects),
  ("inline-size", "50px", rects),
  ("block-size", "50px", rects),
  ("cx", "50px", "circle ellipse"),
  ("cy", "50px", "circle ellipse"),
  ("r", "3px", "circle"),
  ("rx", "3px", "ellipse"),
  ("ry", "3px", "ellipse"),
  ("d", `path("M0 0h5v5z")`, "path"),
  ("x", "10px", ""),
  ("width", "20px", ""),
  ("translate", "0px 0px", ""),
  ("rotate", "none", ""),
  ("scale", "1", ""),
  ("offset-path", "none", ""),
  ("transform-origin", "left top", ""),
  ("transform-box", "view-box", ""),
  ("stroke-width", "9px", ""),
]

test "just what CSS moves, turns or resizes is left out and counted, however that's declared" {
  set_time_limit(120s)
  (property, value, moved) = each(css_effects)
  thing = each(Thing.all.filter(it => it.is_readable))
  (attributes, sheet) = each(ways_to_declare(property, value, "b")[1..])
  expected = if moved.words().list().has(thing.name) {
    Picture { ..with_rooms(1, ""), skipped: 1 }
  } else {
    with_rooms(1, thing.given(""))
  }

  expect with_rooms(1, "<style>{sheet}</style>{thing.given(attributes)}") == expected
}

test "CSS on the whole picture does no harm, and no other selector is followed" {
  (property, value, _) = each(css_effects)
  (declared, gym_room) = ("{property}: {value}", "<rect id='Gym' width='9' height='9'/>")
  source = each(
    "<svg style='{declared}'>{gym_room}</svg>",
    "<svg class='b'><style>.b \{ {declared} \}</style>{gym_room}</svg>",
    "<style>.b \{ {declared} \}</style><div class='b'><svg>{gym_room}</svg></div>",
    "<svg><style>#Gym, svg rect \{ {declared} \}</style>{gym_room}</svg>",
  )
  expect read(source) == read(gym_room)
}

fn names_in(source: Str) -> List<Text> { names_of(read(source)) }

const old_layers = `<svg><style>.a, .old { display: none }</style>` + """
  <rect width="130" height="120"/><rect x="130" width="129" height="120"/>
  <text x="30" y="50">Office</text><text x="160" y="50">Gym</text>
  <g class="layer old"><rect id="Cupboard" x="5" y="90" width="20" height="20"/><text x="30" y="70">Kitchen</text></g>
  <g visibility="hidden"><rect id="Lift" x="220" y="90" width="20" height="20"/><text x="160" y="70">Store</text></g></svg>
  """

test "a layer that's hidden by a class or by visibility gives no parts and no names" {
  expect names_in(old_layers) == ["Office", "Gym"] and read(old_layers).skipped == 0
  with_lift = old_layers.replace(`id="Lift"`, `id="Lift" visibility="visible"`)
  expect names_in(with_lift) == ["Office", "Gym", "Lift"] and read(with_lift).skipped == 0
}

// Each is an element's attributes and a style sheet, which between them declare `name: value`.
fn ways_to_declare(name: Str, value: Str, class: Str) -> List<(Text, Text)> {
  (plain, classed) = ("{name}:{value}", "class='layer\t{class}'")
  [
    ("{name}='{value}'", ""),
    ("style='{plain}'", ""),
    ("style='fill: red;\n{name.upper_ascii()} :\t{value.upper_ascii()} !important;'", ""),
    (classed, ".{class}\{{plain}\}"),
    (classed, ".x,\n.{class} , g > .y \{ content: '\}'; {name}: /* for now */ {value} \}"),
    (classed, "<![CDATA[ @import 'a.css'; @font-face \{ src: url(a) \} .{class} \{ {plain} \} ]]>"),
    (classed, "@media screen \{ .{class} \{ {plain} \} \}"),
  ]
}

fn any_hiding() -> (Text, Text) {
  (name, value) = each(("display", "none"), ("visibility", "hidden"), ("visibility", "collapse"))
  each(ways_to_declare(name, value, "Old"))
}

// One room has "Office" written in it. The style sheet comes before the markup, and then after it.
fn in_office(markup: Str, sheet: Str) -> Picture {
  (style, body) =
    ("<defs><style>{sheet}</style></defs>", "{markup}<text x='20' y='20'>Office</text>")
  with_rooms(1, each(style + body, body + style))
}

const empty_office = "<rect id='Office' width='130' height='120'/>"

test "whatever is hidden, in whichever way, might as well not be there" {
  set_time_limit(120s)
  (attributes, sheet) = any_hiding()
  thing = each(Thing.all)
  markup = if thing.takes_attributes() and each(true, false) {
    thing.given(attributes)
  } else {
    inherited = each("", "visibility='inherit'", "style='visibility: unset' display='inline'")
    "<g {attributes}><a>{thing.given(inherited)}</a></g>"
  }

  expect in_office(markup, sheet) == read(empty_office)
}

test "what's made visible in a hidden group is read as usual, unless the group isn't displayed" {
  set_time_limit(120s)
  (hiding, sheet) = any_hiding()
  (showing, more) = each(ways_to_declare("visibility", "visible", "new"))
  thing = each(Thing.all.filter(it => it.takes_attributes()))
  is_displayed = not "{hiding}{sheet}".lower_ascii().contains("display")
  expect in_office("<g {hiding}>{thing.given(showing)}</g>", sheet + more)
    == in_office(if is_displayed { thing.given("") } else { "" }, "")
}

test "what's made visible in a hidden group that can't be placed is counted" {
  group = "<g visibility='hidden' style='transform: scale(2)'>"
  picture = read("<svg>{group}<circle r='1'/><circle r='2' visibility='visible'/></g></svg>")
  expect picture.shapes.is_empty() and picture.skipped == 1
}

test "where declarations disagree, the one that a browser follows decides" {
  (name, off, on) = each(("display", "none", "inline"), ("visibility", "hidden", "visible"))
  (loser, winner) = each((off, on), (on, off))
  (lose, win) = ("{name}: {loser}", "{name}: {winner}")
  (attributes, sheet) = each<(Text, Text)>(
    ("{name}='{loser}'", ".a \{{win}\}"),
    ("{name}='{loser}' style='{win}'", ".a \{{lose}\}"),
    ("style='{lose}; {win}'", ""),
    ("style='{win} !important; {lose}'", ".a \{{lose} !important\}"),
    ("style='{lose}'", ".a \{{win} ! important\} .b \{{lose}\}"),
    ("", ".a \{{lose}\} .b \{{win}\}"),
    ("", ".a \{{lose}\} .b \{{lose}\}</style><style>.a \{{win}\}"),
    ("", ".a \{{win}\} @media print \{ .a \{{lose}\} \}</style><style media='print'>.a \{{lose}\}"),
    ("{name}='{winner}'", ".A, .ab, .c .a, .a.c, .a:hover, a \{{lose}\} /* .a \{{lose}\} */"),
  )
  picture = read("<svg><style>{sheet}</style><circle r='1' class='a b' {attributes}/></svg>")
  expect picture.shapes.is_empty() == (winner == off)
}

test "a shape that's sized only by CSS is counted as left out" {
  picture = read("""
    <svg><rect id="Hall" width="130" height="120"/><rect id="Gym" x="130" style="width:129px;height:120px"/></svg>
    """)
  expect picture.skipped == 1
  expect shapes.to_parts(picture.shapes).map(it => it.name) == ["Hall"]
}

test "whichever of a shape's sizes only CSS gives, by whatever selector, it's counted" {
  (element, size, others) = each(
    ("rect", "width", "height='9'"),
    ("rect", "height", "width='9'"),
    ("circle", "r", ""),
    ("ellipse", "rx", "ry='9'"),
    ("ellipse", "ry", "rx='9'"),
    ("path", "d", ""),
  )
  (value, nothing) = if size == "d" { ("path('M0 0h9v9z')", "") } else { ("9px", "0") }
  declared = "{size}: {value.replace("'", "&apos;")}"
  (style, sheet) = if each(true, false) {
    (declared, Text(""))
  } else {
    rule = "{each(".gym", "#Gym", "svg > [id]", ".a, *")} \{ {declared} \}"
    ("", if each(true, false) { rule } else { "@media (min-width: 1px) \{ {rule} \}" })
  }

  unset = if each(true, false) { "" } else { "{size}='{nothing}'" }
  shape = "<{element} id='Gym' class='gym' style='{style}' {others} {unset} */>"
  office = read(empty_office)
  expect in_office(shape.replace("*", ""), sheet) == Picture { ..office, skipped: 1 }
  expect in_office(shape.replace("*", "visibility='hidden'"), sheet) == office
}

test "a shape isn't counted if it has its own size, or if nothing gives it one" {
  sheet = ".wide \{ width: 9px \} rect \{ stroke-width: 2px \}"
  shape = each("<rect/>", "<rect class='wide' width='9' height='9'/>", "<circle class='wide'/>")
  expect in_office(shape, sheet).skipped == 0
}

const building = "M0 0H259V120H0Z"

test "a hole is named only by writing inside it, however it's drawn and its path is named" {
  hole = each(
    "M80 30H180V90H80Z",
    "M80 30V90H180V30Z",
    "M80.1 30h100.2v60h-100.2v-60",
    "M90 60a30 30 0 1 0 60 0a30 30 0 1 0-60 0",
    "M80 0H180V90H80Z",
  )
  is_hole_first = each(true, false)
  path = "<path d='{if is_hole_first { hole + building } else { building + hole }}'"
  markup = each(
    "{path}><title>Building</title></path>",
    "{path} id='Building'/>",
    "{path} aria-label='Building'/>",
    "<g>{path}/><title>Building</title></g>",
    "{path}/><text x='9' y='9'>Building</text>",
  )
  writing = each("", "Courtyard")
  transform = each("", "rotate(33) scale(-0.01 0.02)")
  names = names_in("<g transform='{transform}'>{markup}<text x='100' y='60'>{writing}</text></g>")
  expect names
    == if is_hole_first { [Text(writing), "Building"] } else { ["Building", Text(writing)] }
}

test "a piece that isn't wholly inside a closed piece of its own path keeps its name" {
  horseshoe = "M0 0H80V90H180V0H259V120H0Z"
  pieces: Text = each(
    "M0 0H100V120H0Z M150 0H259V120H150Z",
    "M0 0H100V120H0Z M100 0H259V120H100Z",
    "{building} M200 30H300V90H200Z",
    "{building} M259 120H0V0H259Z",
    "{building} M80 30H180V90H80",
    "M0 0H259V120H0 M80 30H180V90H80Z",
    "{horseshoe} M80 0H180V90H80Z",
    "{horseshoe} M40 30H220V60H40Z",
    "{building}'/><path id='Building' d='M80 30H180V90H80Z",
  )
  expect names_in("<svg><path id='Building' d='{pieces}'/></svg>") == ["Building", "Building"]
}

test "an island in a hole is inside another piece too" {
  expect names_in("<path id='Building' d='{building} M80 30H180V90H80Z M90 40h9v9z M300 0h9v9z'/>")
    == ["Building", "", "", "Building"]
}

test "a path may have as many pieces and corners as a drawing, one over another or nested" {
  step = each(0, 1)
  pieces = List.filled_by(500, i => {
    corners = plane.ring(Vec(0, 0), Vec(1, 1) * F64(600 - i * step), corners: 40)
    "M{corners.map(it => "{it.x} {it.y}").join(" ")}Z"
  })

  names = names_in("<path id='Building' d='{pieces.join("")}'/>")
  expect names.count(it => it == "Building") == if step == 0 { 500 } else { 1 }
}
