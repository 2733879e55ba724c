import ../rules/drawing { Drawing }
import ./fixtures { drawing_of, in_millimetres }
import ./plan { Plan }
import ./warnings

const card = Rect { left: -500, top: -500, right: 1500, bottom: 1500 }

fn tags_for(lines: [Str], frame: Rect = card, wishes: Map<Text, Key> = Map()) -> List<Tag> {
  all = in_millimetres(lines)
  var page = Sheet(card)
  for stroke in all.flat_map(it => it.strokes()) { expect page.draw(stroke) }

  keys = Legend(all.map(it => it.label).filter(label => not label.is_empty()), wishes)
  place_keys(edit page, all, Regions(all), frame, keys)
}

test "a key goes in the middle of its room, and a part with no name has none" {
  tags = tags_for(["area rect 0 0 60 40 Hall", "area rect 60 0 40 40"])
  expect tags.map(it => (it.part, it.key, it.lead)) == [(0, "hl", none)]
  expect plane.centre_of(tags[0].bounds).distance_to(Vec(300, 200)) < 1.0
}

test "a room's key keeps off the table in the middle of it" {
  tag = tags_for(["area rect 0 0 100 100 Hall", "area rect 25 25 50 50"])[0]
  expect tag.bounds.is_apart_from(Rect { left: 250, top: 250, right: 750, bottom: 750 })
  expect Rect { left: 0, top: 0, right: 1000, bottom: 1000 }.encloses(tag.bounds)
}

test "a small room's key is outside, with a line that leads into it" {
  tag = tags_for(["area rect 0 0 12 12 Loo"])[0]
  tip = (tag.lead else panic("no lead line")).from
  expect 0.0 < tip.x < 120.0 and 0.0 < tip.y < 120.0
  expect tag.bounds.is_apart_from(Rect { left: 0, top: 0, right: 120, bottom: 120 })
}

test "a wall's key is right beside it, on the side that's away from another wall" {
  tag = tags_for(["wall line 0,15 100,15 Rail", "wall line 0,0 100,0"], Rect {
    ..card,
    left: 0,
    right: 1000,
  })[0]

  expect tag.lead is none and tag.bounds.top == 192
}

test "a landmark that's walled in gets no key" {
  expect tags_for(["landmark circle 8 8 1 Tap", "wall rect 0 0 16 16"]).is_empty()
}

test "the keys of a row of small rooms don't run together into one word" {
  rooms = List.filled_by(6, i => "area rect {F64(i) * 13.3} 0 13.3 12 Room {i}")
  keys = tags_for([rooms.join("\n")]).map(it => it.bounds).sorted_by(it => it.left)
  expect keys.size == 6

  // A blank cell between two words leaves 7.9 mm.
  for index, key in keys {
    for earlier in keys[..index].filter(it => it.top == key.top) {
      expect key.left - earlier.right >= 79
    }
  }
}

fn tag_for(shape: Str, key: Key, frame: Rect = card) -> Tag {
  tags_for(["{shape} Hall"], frame, Map.of([key], it => (Text("hall"), it)))[0]
}

test "a number is centred in its room, whatever its length" {
  keys: List<Key> = ["5", "12", "101"]
  tags = keys.map(key => tag_for("area rect 0 0 60 40", key))
  expect tags.map(it => it.bounds.width()) == [101, 161, 221]
  expect tags.all(it => plane.centre_of(it.bounds).distance_to(Vec(300, 200)) < 1.0)
}

test "a room that has space for two digits but not three gets a lead line" {
  expect tag_for("area rect 0 0 26 20", "12").lead is none
  expect tag_for("area rect 0 0 26 20", "101").lead is not none
}

test "a number is as near to its wall as letters are, on either side" {
  frame = each(Rect { ..card, left: 0 }, Rect { ..card, right: 0 })
  gaps_left = ["zz", "101"].map(key => {
    tag = tag_for("wall line 0,-50 0,150", key, frame)
    expect tag.lead is none
    min(tag.bounds.left.abs(), tag.bounds.right.abs())
  })

  expect gaps_left[1] == gaps_left[0]
}

test "the numbers of two doorways side by side are each at their own" {
  source = drawing_of([
    "area rect 0 0 24 45 Office",
    "area rect 24 0 24 45 Office",
    "area rect 0 45 259 25 Corridor",
    "doorway line 7,45 17,45 Door 101",
    "doorway line 31,45 41,45 Door 102",
  ])
  layout = Plan(source)
  expect warnings.find(source, layout).is_empty()

  corner = Vec(190.0, F64(layout.features[0].bounds.top))
  (left, right) = (corner + Vec(120, 450), corner + Vec(360, 450))
  for (key, own, other) in [("101", left, right), ("102", right, left)] {
    tag = layout.tags.first_where(it => it.key == key) else panic("no such key")
    middle = plane.centre_of(tag.bounds)
    expect match tag.lead {
      some(lead) => Segment(own - Vec(50, 0), own + Vec(50, 0)).distance_to(lead.from) < 1.0
      none => middle.distance_to(other) >= 2.0 * middle.distance_to(own)
    }
  }
}

test "a narrow room's number goes in the hall round it, and not in the next room" {
  source = drawing_of([
    "area rect 0 0 259 120 Hall",
    "area rect 20 30 40 60 Room 101",
    "area rect 60 40 20 40 Room 102",
    "area rect 80 30 60 60 Room 103",
  ])
  layout = Plan(source)
  areas = layout.regions
  expect layout.tags.map(it => (it.key[..], areas.part_at(plane.centre_of(it.bounds)) else -1))
    == [("hl", 0), ("101", 1), ("103", 3), ("102", 0)]
  expect layout.tags[3].lead is some(lead) and areas.part_at(lead.from) == 2
  expect warnings.find(source, layout).is_empty()
}

// Its middle is on the hall's edge, and rounding would move that into the hall.
test "a wide doorway's key may stand in its gap" {
  source = drawing_of(["area rect 0 0 259 121 Hall", "doorway line 100,121 140,121 Door"])
  tag = Plan(Drawing { ..source, scale: 90 }).tags[1]
  expect (tag.bounds.left, tag.bounds.top) == (1441, 1626) and tag.lead is none
}
