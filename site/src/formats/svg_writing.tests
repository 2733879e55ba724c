import ./svg_fixtures { keyed, names_of, room_corners, with_rooms }

fn names_with(writing: Str) -> List<Text> { names_of(with_rooms(room_corners.size, writing)) }

test "writing that has a place for each letter names the room that it's in" {
  expect names_with("<text x='140 145 150' y='10'>Gym</text>") == ["", "Gym", "", ""]
}

test "writing names the room that it starts in, however its place is given" {
  room = each(0..room_corners.size)
  var on_text = "", on_span = ""
  for (axis, at) in [("x", room_corners[room].0 + 30), ("y", room_corners[room].1 + 30)] {
    attributes = each(
      " {axis}='{at}'",
      " {axis}='{at}px, {at + 4}px'",
      " d{axis}='{at}'",
      " {axis}='{at - 35}' d{axis}='35 1'",
    )
    if each(true, false) { on_text.add(attributes) } else { on_span.add(attributes) }
  }

  var expected = List.filled(room_corners.size, Text(""))
  expected[room] = "Gym"
  expect names_with("<text{on_text}> <tspan{on_span}>Gym</tspan></text>") == expected
}

test "writing whose place can't be worked out names nothing" {
  writing = each("<text x='75%' y='9'>Gym</text>", "<text><textPath>Gym</textPath></text>")
  expect names_with(writing) == ["", "", "", ""]
}

test "spans on one line join as a browser shows them, so each room has its own number" {
  (first, expected) = each(
    (`<text x="30" y="50">Room 1<tspan>12</tspan></text>`, "Room 112: 112"),
    (`<text x="30" y="50">Room 12<tspan font-size="8">b</tspan></text>`, "Room 12b: rb"),
    (`<text x="30" y="50">Room <tspan>7</tspan></text>`, "Room 7: 7"),
    (`<text><tspan x="30" y="50">T</tspan><tspan x="38" y="50">oilet</tspan></text>`, "Toilet: to"),
    (`<text x="30" y="50">Staff<tspan x="30" dy="1.2em">room</tspan></text>`, "Staff room: sr"),
    (`<text x="30" y="50">Staff<tspan x="30" y="68">room</tspan></text>`, "Staff room: sr"),
  )
  expect keyed(with_rooms(2, first + `<text x="160" y="50">Room 12</text>`))
    == [expected, "Room 12: 12"]
}

test "a span that's placed in another room names that room" {
  picture = with_rooms(2, `<text y="50"><tspan x="30">101</tspan><tspan x="160">102</tspan></text>`)
  expect keyed(picture) == ["101: 101", "102: 102"]
}

// None of these moves its letters up or down. They go in place of the star.
const level_spans = [
  "*",
  "<tspan>*</tspan>",
  "<a><tspan font-size='8'><tspan baseline-shift='baseline'>*</tspan></tspan></a>",
  "<!-- kerned --><![CDATA[*]]>",
  "<tspan x='200'>*</tspan>",
  "<tspan x='190 195' y='50.00001px'>*</tspan>",
  "<tspan y='45' dy='5'>*</tspan>",
  "<tspan dx='-2'>*</tspan>",
  "<tspan dx='2' dy='0'>*</tspan>",
  "<tspan dx='0.1em' dy='0em'>*</tspan>",
  "<tspan dx='1pt'>*</tspan>",
  "<tspan x='75%'>*</tspan>",
]

test "however a line is split into spans within one room, that room has the same name" (
  forms: List<u8>,
) {
  line = each("Room 112", "12b  Tea room ", "101")

  // The line is hard against a wall or a desk, so a slip in following it would cross over.
  start = each("x='130.5'", "x='179'", "x='259.5' text-anchor='end'")
  var markup = "", rest = line
  for form in forms {
    if rest.is_empty() { break }
    size = min(Int(form) % 5, rest.size)
    span = if rest == line { "*" } else { level_spans[Int(form) % level_spans.size] }
    markup.add(span.replace("*", rest[..size]))
    rest = rest[size..]
  }

  desk = "<rect x='180' y='45' width='6' height='9'/>"
  hall = "<rect x='260' width='50' height='120'/>"
  picture = with_rooms(2, "{desk}{hall}<text {start} y='50'>{markup}{rest}</text>")
  expect names_of(picture) == ["", line.words().list().join(" "), "", ""]
}

test "a span at another height starts a new word, and so does another text" {
  second = each(
    "<tspan y='31'>2</tspan>",
    "<tspan dy='-3'>2</tspan>",
    "<tspan x='10' dy='1.2em'>2</tspan>",
    "<tspan dy='14pt'>2</tspan>",
    "<tspan y='2em'>2</tspan>",
    "<tspan baseline-shift='super'>2</tspan>",
    "<tspan style='baseline-shift: -30%'><tspan>2</tspan></tspan>",
    "</text><text x='20' y='30'>2",
  )
  expect names_with("<text x='10' y='30'>1{second}</text>") == ["1 2", "", "", ""]
}

test "what follows a span is at that span's height, unless only its baseline was shifted" {
  expect names_with("<text y='30'>1<tspan dy='1em'>2</tspan>3</text>")[0] == "1 23"
  expect names_with("<text y='30'>1<tspan baseline-shift='sub'>2</tspan>3</text>")[0] == "1 2 3"
  expect names_with("<text y='2em' dy='9'>1<tspan y='2em' dy='9'>2</tspan></text>")[0] == "12"
}

test "a later span names the room that it's placed in, however its place is given" {
  room = each(1..room_corners.size)
  var place = ""
  for (axis, step) in [("x", room_corners[room].0), ("y", room_corners[room].1)] {
    ways = [" {axis}='{20 + step}'", " d{axis}='{step}'", " {axis}='{25 + step}px' d{axis}='-5'"]
    if step > 0 or each(true, false) { place.add(each(ways)) }
  }

  var expected: List<Text> = ["101", "", "", ""]
  expected[room] = "102"
  expect names_with("<text x='20' y='20'>101<tspan{place}>1<tspan>0</tspan></tspan>2</text>")
    == expected
}

test "a span that's outside every shape goes on with its text, unless it has a y of another height" {
  (place, name) =
    each(("x='261' y='230'", "101"), ("x='261'", "101"), ("dy='20'", "10 1"), ("y='250'", "10"))
  expect names_with("<text x='250' y='230'>10<tspan {place}>1</tspan></text>") == ["", "", "", name]
}

test "a description, which is never shown, is no part of a line" {
  expect names_with("<text x='9' y='9'>10<desc>Seats 30</desc>1</text>") == ["101", "", "", ""]
}
