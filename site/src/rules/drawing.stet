// A drawing, with all that the trainer has chosen about it. Everything else is worked out from
// this.
import json { Json }
import ../geometry/grid { Point, Rect }
import ../geometry/plane { Vec }
import ./legend { Key }
import ./texture { Texture }

// Each part may need a key of its own, and there are only so many keys.
pub const max_parts = 500
expect max_parts <= legend.readable_keys.size

// With more than this, the page would be too slow to type in.
pub const max_corners = 20_000

pub const max_name_length = 80

// Whatever units a drawing came in, it's kept on a grid that's this wide.
pub const span = 100_000

// A part that's added may lie outside that span. By this far out, the plan itself is under a speck.
const farthest = 10_000 * span

// What a part becomes on the raised sheet.
pub table Role | title: Str {
  area         | "Area"
  wall         | "Wall"
  route        | "Route"
  doorway      | "Doorway"
  landmark     | "Landmark"
}

pub table Paper | title: Str     | short_side: Int | long_side: Int {
  a4            | "A4"           | 2100            | 2970
  letter        | "US Letter"    | 2159            | 2794
  braille       | "11 × 11.5 in" | 2794            | 2921
  a3            | "A3"           | 2970            | 4200
}

pub type Corners = List<Point>
  where it.size >= 2 and it.all(p => -farthest <= p.x <= farthest and -farthest <= p.y <= farthest)

pub data Part {
  corners: Corners,
  is_closed: Bool,
  name: Text,
  role: Role,
  is_kept: Bool,

  // A doorway that's placed on the sheet also opens the walls that run this near alongside it.
  reach: Size = 0,
}

pub fn Part.points(self) -> List<Vec> { @corners.map(corner => Vec.of(corner)) }

// This is empty if the part has no name.
pub fn Part.label(self) -> Text { legend.label_of(@name) }

// An open line has no inside to fill.
pub fn Part.can_be(self, role: Role) -> Bool { @is_closed or role != :area }

// These can be deleted too, but rooms and walls stay fixed.
pub fn Part.is_movable(self) -> Bool { @role is :landmark | :doorway | :route }

// This is a percentage of the largest size that fits the paper.
pub type Scale = Int where 30 <= it <= 100

// This is in whole millimetres.
pub type FingerSpacing = Int where 2 <= it <= 12

pub data Drawing {
  title: Text,
  parts: List<Part>,
  paper: Paper = :a4,
  is_landscape: Bool = true,
  scale: Scale = 100,
  finger_spacing: FingerSpacing = 4,
  has_captions: Bool = true,

  // These were chosen by hand, and are listed by label.
  textures: Map<Text, Texture> = Map(),
  keys: Map<Text, Key> = Map(),
} where parts.size <= max_parts

pub Drawing is Json

pub fn Drawing.page(self) -> Rect {
  (short, long) = (@paper.short_side, @paper.long_side)
  (right, bottom) = if @is_landscape { (long, short) } else { (short, long) }
  Rect { left: 0, top: 0, right, bottom }
}

// The printer and the client are likely to be the same from one drawing to the next.
pub fn Drawing.with_setup_of(take self, other: Drawing) -> Drawing {
  Drawing {
    ..self,
    paper: other.paper,
    finger_spacing: other.finger_spacing,
    has_captions: other.has_captions,
  }
}

// What to call a part in a message, even if it has no name.
pub fn Drawing.describe(self, index: Int) -> Text {
  claim @parts[index].label().is_empty() or result == @parts[index].name.trim()

  part = @parts[index]
  if part.label().is_empty() { "{part.role.title} {index + 1}" } else { part.name.trim() }
}

// Says why a change to the drawing wasn't made.
pub data Refused { message: Text }

pub fn Drawing.add(edit self, part: Part) {
  spec corners = (old @parts).sum(it => it.corners.size) + part.corners.size
  claim fails == (old @parts.size >= 500 or corners > 20_000)

  // It comes last, and nothing else changes.
  claim if fails { identical(self, old self) }
  claim if succeeds {
    @parts == old @parts + [part] and differs_only_in_parts(self, old self)
  }

  if @parts.size >= max_parts {
    fail Refused { message: "A drawing can't have over {max_parts} parts." }
  }

  if @parts.sum(it => it.corners.size) + part.corners.size > max_corners {
    fail Refused { message: "A drawing can't have over {max_corners.with_commas()} corners." }
  }

  @parts.push(part)
}

// Gives a part the shape and the place of `moved`.
pub fn Drawing.move(edit self, index: Int, moved: Part) {
  require @parts[index].is_movable()
  claim @parts.size == old @parts.size and differs_only_in_parts(self, old self)
  claim every other in 0..@parts.size { other == index or @parts[other] == (old @parts)[other] }

  spec before = (old @parts)[index]
  claim @parts[index]
    == Part { ..moved, name: before.name, role: before.role, is_kept: before.is_kept }

  Part { corners, is_closed, reach, .. } = moved
  @parts[index] = Part { ..@parts[index], corners, is_closed, reach }
}

// What was chosen for its name is left, as it is when a part is dropped.
pub fn Drawing.delete(edit self, index: Int) {
  require @parts[index].is_movable()
  claim @parts == (old @parts)[..index] + (old @parts)[index + 1..]
  claim differs_only_in_parts(self, old self)

  _ = @parts.remove(index)
}

// This covers the keys and the textures that were chosen.
spec fn differs_only_in_parts(a: Drawing, b: Drawing) -> Bool {
  identical(a, Drawing { ..b, parts: a.parts })
}

// Nobody names a part that they don't want, so this keeps it too. If no other part has either name,
// the key and the texture that were chosen for it come along.
pub fn Drawing.rename(edit self, index: Int, name: Str) {
  // Every other part keeps its choices, even if it's dropped, and the new name isn't stripped of
  // any.
  claim every other in 0..@parts.size {
    other == index or has_same_choices(self, old self, @parts[other].label())
  }

  claim if (old @textures).has(legend.label_of(name)) { @textures.has(legend.label_of(name)) }
  claim if (old @keys).has(legend.label_of(name)) { @keys.has(legend.label_of(name)) }

  (before, after) = (@parts[index].label(), legend.label_of(name))
  @parts[index].name = name
  @parts[index].is_kept = true
  if after.is_empty() { return }
  for other, part in @parts {
    if other != index and (part.label() == before or part.label() == after) { return }
  }

  move_wish(edit @textures, before, after)
  move_wish(edit @keys, before, after)
}

spec fn has_same_choices(a: Drawing, b: Drawing, label: Str) -> Bool {
  a.textures.get(label) == b.textures.get(label) and a.keys.get(label) == b.keys.get(label)
}

// With none, the page chooses the key.
pub fn Drawing.choose_key(edit self, label: Str, wish: Key?) {
  claim @keys.get(label) == wish

  // No other label can come back and take it.
  claim every other, key in @keys { other == label or wish != key }

  @keys.retain((_, key) => wish != key)
  set_wish(edit @keys, label, wish)
}

fn move_wish<T: Copy>(edit wishes: Map<Text, T>, from: Str, to: Str) {
  if wishes.swap_remove(from) is some(wish) { wishes[to] = wish }
}

pub fn set_wish<T: Copy>(edit wishes: Map<Text, T>, label: Str, wish: T?) {
  from wish

  match wish {
    some(choice) => wishes[label] = choice
    none => _ = wishes.swap_remove(label)
  }
}
