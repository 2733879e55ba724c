import ./fixtures { in_millimetres, rooms }

// Where the last shape is blocked, to the nearest millimetre.
fn places(walls: Str, route: Str) -> List<(Int, Int)> {
  all = in_millimetres([walls, "route {route}"])
  along(all[all.size - 1], all, 4 * mm).map(it => ((it.at.x + 5) / 10, (it.at.y + 5) / 10))
}

test "each crossing is found once, in the route's order, even at a bend" {
  expect places(rooms, "line 30,30 200,30 200,90 30,90") == [(130, 30), (130, 90)]
  expect places(rooms, "line 30,90 200,90 200,30 30,30") == [(130, 90), (130, 30)]
  expect places(rooms, "line 30,30 130,60 200,60") == [(130, 60)]
  expect places(rooms, "rect 100 30 60 60") == [(130, 30), (130, 90)]
}

test "a route may start or end up to 1 mm past a wall, at any angle" {
  (x, y) = (each(129.0, 130.0, 131.0, 131.2), each(60, 110))
  route = each("line 120,60 {x},{y}", "line {x},{y} 120,60")
  expect places(rooms, route).size == if x > 131.0 { 1 } else { 0 }
}

test "a route that comes back to end at a wall has still crossed it once" {
  expect places(rooms, "line 30,30 200,30 200,90 129.5,90") == [(130, 30)]
}

test "a route that keeps close to one wall still crosses the next" {
  expect places(rooms, "line 30,0.6 200,0.6") == [(130, 1)]
}

test "touching a wall or a corner from either side isn't crossing it" {
  route = each(
    "line 30,30 130,60 30,90",
    "line 200,30 130,60 200,90",
    "line 30,30 130,30 130,90 30,90",
    "line 200,30 130,30 130,90 200,90",
    "polygon 130,60 30,30 30,90",
    "polygon 130,60 200,30 200,90",
    "line -10,10 10,-10",
    "line 249,130 269,110",
    "line 30,-9 30,0 200,0 200,-9",
    "line 30,129 30,120 200,120 200,129",
    "line 30,0 200,0",
    "line 30,120 200,120",
  )
  expect places(rooms, route) == []
}

test "a route may cross through a corner, after running along a wall, or only briefly" {
  expect places(rooms, "line 249,110 269,130") == [(259, 120)]
  expect places(rooms, "line 30,30 130,30 130,90 200,90") is [(130, 30 | 90)]
  expect places(rooms, "line 30,59 132,60 30,61") == [(130, 60)]
}

test "a wall blocks a route however thin it is, or wherever it's joined" {
  walls = each(
    "wall rect 130 0 0.2 120",
    "wall line 130,0 130,120 130,10",
    "wall line 130,0 130,60\nwall line 130,60 130,120",
    "wall line 130,0 130,59.5\nwall line 130,60.5 130,120",
  )
  expect places(walls, "line 30,60 200,60") == [(130, 60)]
}

test "a route can go round a wall's end, and only kept walls count" {
  expect places("wall line 130,0 130,58", "line 30,60 200,60") == []
  others = "line 99,0 99,120\nroute line 130,0 130,120\nlandmark circle 160 60 9"
  expect places(others, "line 30,60 200,60") == []
}

test "a wall is crossed between two dashes, and under a symbol" {
  x = each(0..8) + 120
  expect places(rooms, "line {x},60 200,60") == [(130, 60)]
  expect places("{rooms}\nlandmark circle 130 60 3", "line {x},60 200,60") == [(130, 60)]
}

test "a doorway lets a route through only where it has opened the wall" {
  y = each(52, 53, 54, 60, 66, 67, 68)
  expect places("{rooms}\ndoorway line 130,54 130,66", "line 30,{y} 200,{y}")
    == if 54 <= y <= 66 { [] } else { [(130, y)] }
}

test "crossings within a finger spacing count as one" {
  x = each(104, 105)
  expect places("wall line 100,0 100,120\nwall line {x},0 {x},120", "line 30,60 200,60")
    == if x == 104 { [(100, 60)] } else { [(100, 60), (105, 60)] }
}

test "a route that goes to and fro through one place is blocked there once" {
  expect places(rooms, "line 30,60 140,60 120,60 200,60") == [(130, 60)]
}

data Spot { x: u8, y: u8 }

// The route's corners are never within 2 mm of the room's edges, so whole numbers can say which
// side each is on. Its legs often go just through the room's corners.
test "a route is blocked each time that it goes into a room or out of it" (
  corner: Spot,
  size: Spot,
  first: Spot,
  rest: List<Spot>,
) {
  (left, top) = (Int(corner.x % 8) * 4 + 1, Int(corner.y % 8) * 4 + 1)
  (width, height) = (Int(size.x % 8) * 4 + 4, Int(size.y % 8) * 4 + 4)
  points = ([first] + rest).map(it => (Int(it.x % 16) * 4 - 1, Int(it.y % 16) * 4 - 1)) + [(-9, -9)]
  all = in_millimetres([
    "area rect {left} {top} {width} {height}",
    "route line " + points.map(((x, y)) => "{x},{y}").join(" "),
  ])
  inside = points.map(((x, y)) => left < x < left + width and top < y < top + height)
  legs = plane.edges(points.map(((x, y)) => Vec(F64(x), F64(y)) * 10.0), false)
  found = through(all[1], all[0])
  for index, leg in legs {
    if inside[index] != inside[index + 1] {
      expect found.any(it => leg.distance_to(Vec.of(it.at)) < 1.0)
    }
  }

  // It ends outside, so the count is odd just when it starts inside.
  expect (found.size % 2 == 1) == inside[0]
  expect found.all(it => all[0].outline.any(edge => edge.distance_to(Vec.of(it.at)) < 1.0))
}
