import ../rules/drawing { Part }

fn parts_of(text: Str) -> List<Part> { shapes.to_parts(read(text)) }

fn complaint(text: Str) -> Text {
  _ = parts_of(text) catch e { return e.message }
  "none"
}

test "shapes are moved and scaled onto the grid together" {
  parts = parts_of("# A flat\nrect -10 5 50 20 Room 1\n\nDoorway line 40,5 90,30")
  expect parts.map(it => (it.name, it.role, it.is_kept))
    == [("Room 1", :area, false), ("", :doorway, true)]
  expect parts[0].corners.map(it => (it.x, it.y))
    == [(0, 0), (50_000, 0), (50_000, 20_000), (0, 20_000)]
  expect parts[1].corners.map(it => (it.x, it.y)) == [(50_000, 0), (100_000, 25_000)]
}

test "a line is only an area if it comes back to its start" {
  parts = parts_of("line 0,0 9,0 9,9 0,0\narea line 0,0 9,0 9,9")
  expect parts.map(it => (it.role, it.corners.size)) == [(:area, 3), (:wall, 3)]
}

test "a mistake is explained, with its line" {
  expect complaint("\nblob 1 2") == "Line 2 needs a shape: rect, circle, line or polygon."
  expect complaint("area") == "Line 1 needs a shape: rect, circle, line or polygon."
  expect complaint("rect 0 0 5 Hall") == "Line 1 should look like “rect 0 0 40 30 Kitchen”."
  expect complaint("circle 0 0 -1") == "Line 1 should look like “circle 20 15 5 Table”."
  expect complaint("line 0,0 5,5 7, 9") == "Line 1 should look like “line 0,0 40,0 40,30 Fence”."
}

test "a drawing that's empty or too large is refused" {
  expect complaint(each("", "line 3,3 3,3")) == "There are no shapes in that."
  expect complaint("rect 1e308 0 1e308 1") == "That has a number which is too large."
  expect complaint("rect 0 0 1 1\n".repeat(500)) == "none"
  expect complaint("rect 0 0 1 1\n".repeat(501))
    == "That has over 500 shapes. Try a simpler drawing."
}

test "a short line along a room's edge is taken for a doorway, unless it says otherwise" {
  parts = parts_of(
    "rect 0 0 100 50\nline 10,0 20,0\nline 10,0 10,9\nline 0,50 90,50\nwall line 30,0 40,0"
  )
  expect parts.map(it => it.role) == [:area, :doorway, :wall, :wall, :wall]
}

test "shapes that were copied from a document may have no-break spaces" {
  expect parts_of("\u{a0}rect\u{a0}0 0 5\u{a0}5 Hall") == parts_of("rect 0 0 5 5 Hall")
}

test "a mistyped point is refused, and a name may still begin with a number" {
  polygon = "Line 1 should look like “polygon 0,0 40,0 20,30 Lawn”."
  expect complaint("area polygon 0,0 100,0 100,60 50,60 50 120 0,120 Hall") == polygon
  expect complaint("area polygon 0,0 90,0 90,60 50.60 0,60 Hall") == polygon
  expect complaint("route line 0,0 100,0 100 60 Route")
    == "Line 1 should look like “line 0,0 40,0 40,30 Fence”."
  expect parts_of("area polygon 0,0 90,0 90,60 101 Office").map(it => (it.name, it.corners.size))
    == [("101 Office", 3)]
}

// These are slips for the point 5,-1.5.
const slips = [
  "5 -1.5", "5, -1.5", "5 ,-1.5", "5 , -1.5", "5.-1.5", "5;-1.5", "5-1.5", "S,-1.5", "5",
]

test "whichever point is mistyped, the line is refused and no corner is lost" {
  var points: List<Text> = ["0,0", "9,0", "9.5,9", "-4,+9", "0,1e1"]
  (index, slip) = (each(0..points.size), each(slips))
  points[index] = slip

  // At the very end, only two numbers can be told from the start of a name.
  if index == points.size - 1 and slip != slips[0] { points.push("1,1") }
  line = "{each("line", "area polygon")} {points.join(" ")} {each("", "Hall", "101 Office")}"
  expect complaint("rect 0 0 5 5\n{line}").starts_with("Line 2 should look like")
}

test "a name that couldn't be a point is kept whole" {
  name = each("7", "101 Office", "Room 1 2", "1st 2nd", "2 B 3", "Rooms 1, 2", "Tea,coffee", "A,1")
  shape = each("line 0,0 9,0 9,9", "polygon 0,0 9,0 9,9")
  expect parts_of("{shape} {name}").map(it => (it.name, it.corners.size)) == [(Text(name), 3)]
}

test "a rect or a circle may have any name" {
  name = each("1 2 Hall", "Rooms 1,2")
  expect parts_of("{each("rect 0 0 5 5", "circle 0 0 5")} {name}")[0].name == name
}
