fn rooms(count: Int) -> List<Text> { List.filled_by(count, number => "{number}") }

fn border(a: Int, b: Int) -> Border { Border { a: "{a}", b: "{b}" } }

fn all_touching(count: Int) -> List<Border> {
  List.filled_by(count, b => List.filled_by(b, a => border(a, b))).flat_map(row => row)
}

test "six labels get six textures, even if none touch" {
  expect Set.of(Texturing(rooms(6), [], Map()).textures.values()).size == 6
}

test "neighbors come from different families when they can" {
  textures = Texturing(rooms(4), [border(0, 3)], Map()).textures
  expect textures["0"].family != textures["3"].family
}

test "seven rooms that all touch have just one clash" {
  expect Texturing(rooms(6), all_touching(6), Map()).clashes.is_empty()
  expect Texturing(rooms(7), all_touching(7), Map()).clashes.size == 1
}

test "a label may touch itself" {
  expect Texturing(["0", "0"], [border(0, 0)], Map()).clashes.is_empty()
}

test "wishes are kept, others make way, and a clash between wishes is reported" {
  wishes = Map.of(rooms(3)[1..], label => (label, Texture.dots))
  expect Texturing(rooms(3), all_touching(3), wishes).clashes == [border(1, 2)]
}

test "a map that has an answer gets no clash" (pairs: List<(u8, u8)>) {
  // Rooms only touch if their numbers differ modulo 6, so six textures are enough.
  touching = pairs.map(((a, b)) => (Int(a) % 18, Int(b) % 18)).filter(((a, b)) => a % 6 != b % 6)
  expect Texturing(rooms(18), touching.map(((a, b)) => border(a, b)), Map()).clashes.is_empty()
}

test "a hundred rooms in a grid, which touch at their corners too, get no clash" {
  borders = List
    .filled_by(100, room => room)
    .flat_map(room => [1, 9, 10, 11].map(step => border(room, room + step)))
  expect Texturing(rooms(111), borders, Map()).clashes.is_empty()
}
