import ./fixtures { in_millimetres }

fn touching_in(lines: [Str]) -> List<Text> {
  regions = Regions(in_millimetres(lines))
  regions.touching(40.0).map(((a, b)) => regions.stack[a].label + regions.stack[b].label)
}

test "rooms touch along a wall, at a corner, where they cross, and over a narrow gap" {
  other = each("20 0 30 30", "20 20 30 30", "5 -50 10 120", "24.9 0 30 30")
  expect touching_in(["area rect 0 0 20 20 a", "area rect {other} b"]) == ["ab"]
}

test "rooms don't touch if a finger fits between their walls" {
  expect touching_in(["area rect 0 0 20 20 a", "area rect 25.1 0 30 30 b"]).is_empty()
}

test "an island touches its pond, but not the lawn round that" {
  expect touching_in(["area circle 0 0 90 c", "area circle 0 0 10 a", "area circle 0 0 40 b"])
    == ["ab", "bc"]
}

test "a jetty that crosses the shore touches both pond and lawn" {
  expect touching_in(["area circle 0 0 90 c", "area rect 20 0 40 9 a", "area circle 0 0 40 b"])
    == ["ab", "ac", "bc"]
}

test "the smaller region is on top, in whatever order they were drawn" {
  regions =
    Regions(in_millimetres(["area rect 0 0 20 20 a", "area rect 0 0 90 90 b", "area rect 0 0 9 9"]))
  expect regions.part_at(Vec(50, 50)) == 2
  expect regions.part_at(Vec(150, 50)) == 0
  expect regions.part_at(Vec(500, 50)) == 1
  expect regions.part_at(Vec(950, 50)) is none
}

test "a hut in one lobe of a figure of eight is on top of it, and touches it" {
  lines = ["area polygon 0,0 200,100 200,0 0,100 b", "area rect 10 35 30 30 a"]
  expect Regions(in_millimetres(lines)).part_at(Vec(250, 500)) == 1
  expect touching_in(lines) == ["ab"]
}

test "two rectangles touch just when plain arithmetic says so" (x: u8, y: u8, w: u8, h: u8) {
  (left, top, width, height) = (Int(x) % 70, Int(y) % 70, Int(w) % 70 + 1, Int(h) % 70 + 1)
  across = max(max(left - 50, 20 - left - width), 0)
  down = max(max(top - 50, 20 - top - height), 0)
  regions = Regions(in_millimetres([
    "area rect 20 20 30 30 a",
    "area rect {left} {top} {width} {height} b",
  ]))
  expect regions.touching(39.5).is_empty() == (across * across + down * down >= 25)
}
