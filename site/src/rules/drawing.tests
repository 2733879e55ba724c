import ../layout/fixtures { drawing_of, rooms }

fn line_of(count: Int, role: Role = :route) -> Part {
  corners = List.filled_by(count, i => Point { x: i, y: i % 2 })
  Part { corners, is_closed: false, name: "", role, is_kept: true }
}

fn outcome(parts: List<Part>, part: Part) -> Text {
  var source = Drawing { title: "", parts }
  source.add(part) catch e { return e.message }
  "{source.parts.size} parts"
}

test "an addition may reach 500 parts or 20,000 corners, but not pass them" {
  expect outcome(List.filled(499, line_of(2)), line_of(2)) == "500 parts"
  expect outcome(List.filled(500, line_of(2)), line_of(2)) == "A drawing can't have over 500 parts."
  expect outcome([line_of(19_998)], line_of(2)) == "2 parts"
  expect outcome([line_of(19_998)], line_of(3)) == "A drawing can't have over 20,000 corners."
}

test "adding a part, moving it and deleting it gives the same drawing back" {
  var source = drawing_of([rooms])
  source.choose_key("gym", "zz")
  before = copy source
  source.add(Part { ..line_of(2), name: "Way" })
  outside = Part { ..line_of(2), corners: [Point { x: -9, y: 0 }, Point { x: 0, y: 2 * span }] }
  source.move(2, outside)
  expect source.parts[2] == Part { ..outside, name: "Way" }
  expect json.try_decode<Drawing>(json.encode(source)) == source
  source.delete(2)
  expect source == before
}

test "a working copy from before doorways had a reach still opens" {
  part = `{"corners":[{"x":0,"y":0},{"x":1,"y":1}],"is_closed":false,"name":"","role":"doorway","is_kept":true}`
  expect json.try_decode<Drawing>(`{"title":"","parts":[` + part + "]}")?.parts
    == [line_of(2, :doorway)]
}
