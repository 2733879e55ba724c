// What the tests of reading an SVG share.
import ../layout/plan { Plan }
import ../rules/drawing { Drawing, Part }
import ./shapes
import ./svg_reader { Picture, read }

pub fn first_corners(source: Str) -> List<(Int, Int)> {
  read(source).shapes.map(shape => (shape.points[0].point().x, shape.points[0].point().y))
}

// These are in two rows.
pub const room_corners = [(0, 0), (130, 0), (0, 120), (130, 120)]

// Reads the first `count` of those rooms, which have no names, and then some more markup.
pub fn with_rooms(count: Int, markup: Str) -> Picture {
  rooms = room_corners[..count].map(((x, y)) => "<rect x='{x}' y='{y}' width='130' height='120'/>")
  read("<svg>{rooms.join("")}{markup}</svg>")
}

pub fn names_of(picture: Picture) -> List<Text> { picture.shapes.map(it => it.name) }

pub fn names_in(source: Str) -> List<Text> { names_of(read(source)) }

// Each part's name, and its key if all are kept.
pub fn keyed(picture: Picture) -> List<Text> {
  parts = shapes.to_parts(picture.shapes) catch e { panic("it can't be read") }
  layout = Plan(Drawing { title: "", parts: parts.map(it => Part { ..it, is_kept: true }) })
  parts.map(it => "{it.name}: {layout.row_for(it.label())?.key else ""}")
}

pub const room_101 = `<text x="30" y="50">Room 101</text>`
pub const gym = `<text x="160" y="50">Gym</text>`

// Attributes go in place of the star. A thing that isn't readable is always counted as left out.
pub table Thing | is_readable: Bool | markup: Str {
  rect          | true              | "<rect id='Lift' x='10' y='10' width='20' height='30' */>"
  shifted       | true              | "<rect x='10' y='10' width='20' height='30' transform='translate(3)' */>"
  turned        | true              | "<rect x='10' y='10' width='20' height='30' transform='rotate(30)' */>"
  circle        | true              | "<circle cx='10' cy='10' r='5' */>"
  ellipse       | true              | "<ellipse cx='10' cy='10' rx='5' ry='7' */>"
  path          | true              | "<path d='M10 10h20v30z' *><title>Lift</title></path>"
  line          | true              | "<line x1='10' y1='10' x2='20' y2='30' */>"
  polygon       | true              | "<polygon points='10,10 20,30 5,5' */>"
  group         | true              | "<g *><a><rect x='10' y='10' width='20' height='30'/></a></g>"
  link          | true              | "<a *><rect x='10' y='10' width='20' height='30'/></a>"
  text          | true              | "<text x='10' y='30' *>Lift<tspan>shaft</tspan></text>"
  span          | true              | "<text x='10' y='30'><tspan *>Lift</tspan></text>"
  image         | false             | "<image href='a.png' */>"
  scaled        | false             | "<g style='transform: scale(2)'><circle r='2'/></g>"
  inner_svg     | false             | "<svg *><circle r='2'/></svg>"
}

pub fn Thing.takes_attributes(self) -> Bool { @markup.has('*') }

pub fn Thing.given(self, attributes: Str) -> Text { @markup.replace("*", attributes) }

// Each is an element's attributes and a style sheet, which between them declare `name: value`.
pub fn ways_to_declare(name: Str, value: Str, class: Str) -> List<(Text, Text)> {
  (plain, classed) = ("{name}:{value}", "class='layer\t{class}'")
  [
    ("{name}='{value}'", ""),
    ("style='{plain}'", ""),
    ("style='fill: red;\n{name.upper_ascii()} :\t{value.upper_ascii()} !important;'", ""),
    (classed, ".{class}\{{plain}\}"),
    (classed, ".x,\n.{class} , g > .y \{ content: '\}'; {name}: /* for now */ {value} \}"),
    (classed, "<![CDATA[ @import 'a.css'; @font-face \{ src: url(a) \} .{class} \{ {plain} \} ]]>"),
    (classed, "@media screen \{ .{class} \{ {plain} \} \}"),
  ]
}

// One room has "Office" written in it. The style sheet comes before the markup, and then after it.
pub fn in_office(markup: Str, sheet: Str) -> Picture {
  (style, body) =
    ("<defs><style>{sheet}</style></defs>", "{markup}<text x='20' y='20'>Office</text>")
  with_rooms(1, each(style + body, body + style))
}

pub const empty_office = "<rect id='Office' width='130' height='120'/>"
