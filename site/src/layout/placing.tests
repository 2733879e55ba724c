import ./fixtures { in_millimetres }

const card = Rect { left: -500, top: -500, right: 1500, bottom: 1500 }

fn tags_for(lines: [Str], frame: Rect = card) -> List<Tag> {
  all = in_millimetres(lines)
  var page = Sheet(card)
  for stroke in all.flat_map(it => it.strokes()) { expect page.draw(stroke) }

  keys = Legend(all.map(it => it.label).filter(label => not label.is_empty()), Map())
  place_keys(edit page, Surroundings { all, regions: Regions(all), frame }, keys)
}

test "a key goes in the middle of its room, and a part with no name has none" {
  tags = tags_for(["area rect 0 0 60 40 Hall", "area rect 60 0 40 40"])
  expect tags.map(it => (it.part, it.key, it.lead)) == [(0, "hl", none)]
  expect plane.centre_of(tags[0].bounds).distance_to(Vec(300, 200)) < 1.0
}

test "a room's key keeps off the table in the middle of it" {
  tag = tags_for(["area rect 0 0 100 100 Hall", "area rect 25 25 50 50"])[0]
  expect tag.bounds.is_apart_from(Rect { left: 250, top: 250, right: 750, bottom: 750 })
  expect Rect { left: 0, top: 0, right: 1000, bottom: 1000 }.encloses(tag.bounds)
}

test "a small room's key is outside, with a line that leads into it" {
  tag = tags_for(["area rect 0 0 12 12 Loo"])[0]
  tip = (tag.lead else panic("no lead line")).from
  expect 0.0 < tip.x < 120.0 and 0.0 < tip.y < 120.0
  expect tag.bounds.is_apart_from(Rect { left: 0, top: 0, right: 120, bottom: 120 })
}

test "a wall's key is right beside it, on the side that's away from another wall" {
  tag = tags_for(["wall line 0,15 100,15 Rail", "wall line 0,0 100,0"], Rect {
    ..card,
    left: 0,
    right: 1000,
  })[0]

  expect tag.lead is none and tag.bounds.top == 192
}

test "a landmark that's walled in gets no key" {
  expect tags_for(["landmark circle 8 8 1 Tap", "wall rect 0 0 16 16"]).is_empty()
}

test "the keys of a row of small rooms don't run together into one word" {
  rooms = List.filled_by(6, i => "area rect {F64(i) * 13.3} 0 13.3 12 Room {i}")
  keys = tags_for([rooms.join("\n")]).map(it => it.bounds).sorted_by(it => it.left)
  expect keys.size == 6

  // A blank cell between two words leaves 7.9 mm.
  for index, key in keys {
    for earlier in keys[..index].filter(it => it.top == key.top) {
      expect key.left - earlier.right >= 79
    }
  }
}
