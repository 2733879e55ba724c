import ./svg_fixtures { first_corners }

test "each kind of shape is read, with or without an svg round it" {
  source = each("", "<?xml version='1.0'?><svg>") + """
    <rect x="1px" y="2" width="5" height="5"/><circle cx="9" cy="9" r="4"/>
    <ellipse rx="3" ry="7"/><line x1="4" x2="8"/>
    <polyline points="1,1 2,2 3,1"/><polygon points="6,6 2,2 3,1"/><path d="M7 7h1"/>
    """
  expect first_corners(source) == [(1, 2), (9, 5), (0, -7), (4, 0), (1, 1), (6, 6), (7, 7)]
  expect read(source).shapes.map(it => it.is_closed)
    == [true, true, true, false, false, true, false]
}

test "transforms apply from the inside out, and end with their group" {
  source = """
    <svg><g transform="translate(100), scale(2)"><line x1="10" transform="rotate(90 5 0)"/></g>
    <line x1="1" y1="1" transform="matrix(1 2 3 4 5 6)"/></svg>
    """
  expect first_corners(source) == [(110, 10), (9, 12)]
}

test "what's hidden is left out, and what can't be read is counted" {
  picture = read("""
    <svg><defs><circle r="1"/></defs><g style="display: none"><circle r="1"/></g>
    <use href="#a"/><rect width="100%" height="9"/><path d="M1"/><circle r="2"/></svg>
    """)
  expect picture.shapes.size == 1 and picture.skipped == 3
}

const scraps = [
  "<svg>",
  "</svg>",
  "<g transform='scale(1e200)'>",
  "<g transform='scale(0)'>",
  "</g>",
  "<title>",
  "</title>",
  "<text>",
  "<tspan y='1'>",
  "</text>",
  "é",
  "<rect width='5' height='5'>",
  "</rect>",
  "<path d='M0 0A1e-300 1 0 0 0 1e9 5z'/>",
  "<path d='M0 0A1e300 1e300 0 1 0 1 0'/>",
  "<circle/>",
  "<path d='M0 0H1e300V9z M1 0h5v0z M0 0h0z'/>",
  "<style>",
  "</style>",
  ".a\{display:none",
  "@media all\{",
  "\}",
  "<g class='a'>",
  "<text visibility='hidden'>",
  "<tspan visibility='visible'>",
]

test "jumbled markup is read or refused, and never panics" (picks: List<u8>) {
  source = picks.map(pick => scraps[Int(pick) % scraps.size]).join("")
  parts = shapes.to_parts(read(source).shapes) catch _ { return }
  expect not parts.is_empty()
}

test "a transform in pixels moves a shape both ways" {
  expect first_corners("<line x2='5' transform='translate(10px, 20px)'/>") == [(10, 20)]
}
