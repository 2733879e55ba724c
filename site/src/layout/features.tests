import ./fixtures { drawing_of, in_millimetres }

const frame = Rect { left: 0, top: 0, right: 2000, bottom: 1000 }

fn spans(feature: Feature) -> List<(Int, Int)> { feature.strokes().map(it => (it.from.x, it.to.x)) }

test "only the kept parts are fitted, in the middle of the frame" {
  var source = drawing_of(["rect 900 900 5 5 Shed", "area rect 0 0 10 10 Hall"])
  expect arrange(source, frame).map(it => (it.part, it.bounds))
    == [(1, Rect { left: 500, top: 0, right: 1500, bottom: 1000 })]
  source.scale = 50
  expect arrange(source, frame)[0].bounds == Rect { left: 750, top: 250, right: 1250, bottom: 750 }
}

test "a doorway opens a wall by its own width, and lets a route through" {
  found = in_millimetres(["wall line 0,0 100,0", "doorway line 40,1 50,1", "route line 35,0 55,0"])
  expect spans(found[0]) == [(0, 392), (508, 1000)]
  expect spans(found[1]) == []
  expect spans(found[2]) == [(350, 385), (425, 460), (500, 535)]
}

test "landmarks share a symbol if they share a name, and it has a fixed size" {
  found = in_millimetres([
    "landmark circle 0 0 1 Bin",
    "landmark circle 40 0 9 Tree",
    "landmark rect 70 0 30 30 bin",
  ])
  expect found.filter_map(it => it.symbol) == [:ring, :triangle, :ring]
  expect found[0].bounds.width() == 70 and found[2].bounds.width() == 70
}

test "a route stops at the edge of the symbol that it leads to" {
  found = in_millimetres(["route line 0,0 50,0", "landmark circle 50 0 1"])
  expect found[0].lines.map(line => line.to.point().x) == [455]
}

test "an open line that a working copy calls an area is closed" {
  var source = drawing_of(["wall line 0,0 10,10 20,0 Hall"])
  source.parts[0].role = :area
  expect spans(arrange(source, frame)[0]) == [(0, 1000), (1000, 2000), (2000, 0)]
}
