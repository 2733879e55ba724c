import codec
import sha256
import ../formats/pdf_writer
import ../geometry/plane { Segment, Vec }
import ../rules/braille
import ../rules/drawing { FingerSpacing, Paper, Role, Scale }
import ../rules/patterns { to_unicode }
import ../rules/texture { Texture }
import ../samples/samples { Sample }
import ./fingertip
import ./fixtures { drawing_of, numbered_rooms }
import ./warnings

// Measures with a ruler what the sheet proves with rectangles.
pub fn expect_rules(source: Drawing) {
  plan = Plan(source)
  fingertip.expect_textures_as_in_legend(source, plan)
  fingertip.expect_neighbors_told_apart(source, plan)
  fingertip.expect_every_kind_in_legend(source, plan)
  fingertip.expect_keys_at_their_parts(source, plan)
  fingertip.expect_keys_at_their_doorways(plan)
  fingertip.expect_no_key_next_door_unannounced(source, plan)

  // No claim says that a part's line reaches the sheet, or that ink stays on the paper.
  lines = plan.features.flat_map(feature => feature.strokes())
  expect plan.diagram.raised.strokes[..lines.size] == lines
  for page in [plan.diagram] + plan.legend {
    ends = page.raised.strokes.flat_map(it => [Vec.of(it.from), Vec.of(it.to)])
    expect ends.is_empty() or source.page().grown(-60).encloses(plane.bounds_of(ends))
    for dot in page.raised.words.flat_map(word => word.dots()) {
      expect page.raised.strokes.all(it => {
        Segment(Vec.of(it.from), Vec.of(it.to)).distance_to(Vec.of(dot))
          >= 37.5 + F64(it.width) / 2.0
      })
    }
  }

  for tag in plan.tags {
    feature = plan.features.first_where(it => it.part == tag.part) else panic("no such feature")
    expect plan.rows.filter(row => row.key == tag.key).map(row => row.label) == [feature.label]
    expect plan.diagram.raised.words.any(
      it => it.bounds() == tag.bounds and it.cells == braille.translate(tag.key)
    )
  }
}

test "the clinic's legend is in the order of its keys, and every named part has a key" {
  plan = Plan(Sample.clinic.open())
  expect plan.rows.map(row => row.key) == ["er", "hl", "re", "ro", "st", "tk", "to", "wr", "ya"]
  expect plan.tags.size == 10 and plan.texturing.clashes.is_empty()
}

test "the samples keep the rules at any scale" {
  expect_rules(Drawing { ..each(Sample.all).open(), scale: each(30, 60, 100) })
}

test "an area with no name clashes with a neighbor that's made smooth" {
  var source = drawing_of(["area rect 0 0 50 50 Hall", "area rect 50 0 50 50"])
  expect Plan(source).texturing.clashes.is_empty()
  source.textures["hall"] = :smooth
  expect Plan(source).texturing.clashes == [Border { a: "", b: "hall" }]
}

test "a key isn't written across its room's edge, where a doorway has taken the wall away" {
  lines = [
    "doorway polygon 7,7 15,15 15,7 7,15",
    "area polygon 7,0 15,8 15,0 7,8 Hall",
    "route circle 0 1 1",
  ]
  expect_rules(Drawing { ..drawing_of(lines), scale: 34 })
}

type Form = rect | circle | line | triangle | bow_tie
data Scribble { role: Role, form: Form, x: u8, y: u8, width: u8, height: u8, name: u8 }

fn Scribble.line(self) -> Text {
  (x, y, w, h) = (Int(@x), Int(@y), Int(@width) + 1, Int(@height) + 1)
  shape = match @form {
    :rect => "rect {x} {y} {w} {h}"
    :circle => "circle {x} {y} {w}"
    :line => "line {x},{y} {x + w},{y + h - 1}"
    :triangle => "polygon {x},{y} {x + w},{y + h} {x - h},{y + w}"
    :bow_tie => "polygon {x},{y} {x + w},{y + h} {x + w},{y} {x},{y + h}"
  }

  "{@role.name} {shape} {pick(@name, names)}"
}

fn pick<T: Copy>(number: u8, choices: [T]) -> T { choices[Int(number) % choices.size] }

const names = [
  "", "Hall", "Hut", "Store", "Stairs", "Lift", "Loo", "9", "Shop", "Room 12", "101", "Lab 101",
]

test "any drawing keeps the rules" (first: Scribble, rest: List<Scribble>, scale: Scale) {
  set_time_limit(120s)
  lines = ([first] + rest[..min(rest.size, 9)]).map(it => it.line())
  expect_rules(Drawing { ..drawing_of(lines.map(line => line[..])), scale })
}

data Setup {
  paper: Paper,
  is_landscape: Bool,
  scale: Scale,
  finger_spacing: FingerSpacing,
  has_captions: Bool,
}

// The choices are few, so that they often collide.
data Choice { name: u8, texture: u8, key: u8 }

test "rooms keep the rules on any paper, whatever is chosen by hand" (
  first: Scribble,
  rest: List<Scribble>,
  setup: Setup,
  title: u8,
  choices: List<Choice>,
) {
  set_time_limit(120s)
  lines = ([first] + rest[..min(rest.size, 9)]).map(it => Scribble { ..it, role: :area }.line())
  parts = drawing_of(lines.map(line => line[..])).parts
  Setup { paper, is_landscape, scale, finger_spacing, has_captions } = setup
  var source = Drawing {
    title: "plan ".repeat(Int(title) % 40),
    parts,
    paper,
    is_landscape,
    scale,
    finger_spacing,
    has_captions,
  }

  for choice in choices {
    label = legend.label_of(pick(choice.name, names))
    source.textures[label] = pick(choice.texture, [Texture.grid, :rows, :smooth])
    source.keys[label] = pick(choice.key, ["st", "hl", "zz", "9", "12", "101"])
  }

  expect_rules(source)
}

test "any drawing that a working copy could hold keeps the rules" (source: Drawing) {
  set_time_limit(120s)
  expect_rules(source)
}

test "the largest drawing has a key of its own for every name" {
  set_time_limit(120s)
  suffix = each("", "b")
  lines = List.filled_by(500, i => "area rect {i % 25 * 10} {i / 25 * 10} 10 10 Room {i}{suffix}")
  plan = Plan(drawing_of(lines.map(line => line[..])))
  expect Set.of(plan.rows.map(row => row.key)).size == 500 and plan.texturing.clashes.is_empty()
}

test "rooms that are 6 mm apart only touch for a wider finger" {
  source = drawing_of(["area rect 0 0 126 50 Hall", "area rect 133 0 126 50 Shop"])
  expect Plan(Drawing { ..source, finger_spacing: 5 }).texturing.borders.is_empty()
  expect Plan(Drawing { ..source, finger_spacing: 7 }).texturing.borders.size == 1
}

test "a name on two kinds of part has one row, with a swatch for each kind that's kept" {
  var source = drawing_of([
    "area rect 0 0 259 120 Hall",
    "route line 20,60 200,60 Exit",
    "landmark circle 200 60 3 Exit",
    "landmark circle 60 25 3 Hall",
  ])
  plan = Plan(source)
  expect warnings.find(source, plan).is_empty()
  expect plan.rows.map(row => row.swatches)
    == [[:route, :landmark(:ring)], [:area(:dots), :landmark(:triangle)]]
  expect plan.legend.flat_map(page => page.raised.words.map(it => it.cells))[1..]
    == ["ex", "Exit", "hl", "Hall"].map(text => braille.translate(text))

  source.parts[3].is_kept = false
  expect Plan(source).rows[1].swatches == [:area(:dots)]
}

test "a name may be on every kind of part, more than once" {
  lines = Role.all.reversed().map(role => "{role.name} rect {Int(role) * 40} 0 30 30 Way")
  source = drawing_of((lines + lines).map(line => line[..]))
  expect Plan(source).rows.map(row => row.swatches)
    == [[:area(:dots), :wall, :route, :doorway, :landmark(:ring)]]
  expect_rules(source)
}

// This covers every line, dot and caption of the diagram and the legend.
fn fingerprint(source: Drawing) -> Text {
  codec.hex(sha256.sha256(pdf_writer.document(Plan(source).pages()))[..6])
}

// These were taken before a key could be a number. Only a change that's meant to move ink may
// change them.
test "a drawing with no number in a name or a chosen key gives the sheets that it always has" {
  set_time_limit(120s)
  var flat = Drawing { ..Sample.flat.open(), is_landscape: false }
  for edit part in flat.parts { part.is_kept = true }

  flat.parts[0].name = "Living room ".repeat(9)
  flat.choose_key("kitchen", "zz")
  near_misses = drawing_of([
    "area rect 0 0 86 120 Room 12b",
    "area rect 86 0 86 120 Lab 3.2",
    "area rect 172 0 87 120 Suite 2104",
  ])
  expect (Sample.all.map(it => it.open()) + [flat, near_misses]).map(fingerprint)
    == ["e32e7e2b3089", "ef6e74e66b5b", "8ca26feadba2", "ad151e773934", "c493425e8c7d"]
}

// Leaves out the heading.
fn braille_on(page: Page) -> List<Text> { page.raised.words[1..].map(it => to_unicode(it.cells)) }

test "a room's number is its key, inside it and first in the legend" {
  source = drawing_of([numbered_rooms])
  plan = Plan(source)
  expect braille_on(plan.diagram) == ["⠼⠁⠚⠁", "⠼⠁⠃", "⠛⠽"]
  expect plan.tags.map(it => (it.part, it.key, it.lead))
    == [(0, "101", none), (1, "12", none), (2, "gy", none)]
  expect braille_on(plan.legend[0]) == ["⠼⠁⠃", "⠗⠕⠕⠍\u{2800}⠼⠁⠃", "⠼⠁⠚⠁", "⠼⠁⠚⠁", "⠛⠽", "⠛⠽⠍"]
  expect warnings.find(source, plan).is_empty()
  expect_rules(source)
}

test "the legend's numbers are in order of value, and keep their zeros" {
  source = drawing_of([
    "area rect 0 0 65 120 101 Office",
    "area rect 65 0 65 120 Floor 2 room 14",
    "area rect 130 0 65 120 Room 9",
    "area rect 195 0 64 120 Room 007",
  ])
  plan = Plan(source)
  expect plan.tags.map(it => it.key) == ["101", "14", "9", "007"]
  expect plan.rows.map(row => row.key) == ["007", "9", "14", "101"]
  expect braille_on(plan.diagram)[3] == "⠼⠚⠚⠛" and braille_on(plan.legend[0])[0] == "⠼⠚⠚⠛"
  expect_rules(source)
}

test "a landmark's number is beside its ring" {
  source = drawing_of([numbered_rooms, "landmark circle 215 30 3 Bus 36"])
  plan = Plan(source)
  expect plan.rows.map(row => row.key) == ["12", "36", "101", "gy"]
  tag = plan.tags[3]
  expect tag.key == "36" and tag.lead is none and braille_on(plan.diagram)[3] == "⠼⠉⠋"
  expect not tag.bounds.grown(5 * mm).is_apart_from(plan.features[3].bounds)
  expect warnings.find(source, plan).is_empty()
  expect_rules(source)
}

test "every kind of part takes its number as its key" {
  role = each(Role.all)
  source = drawing_of(["area rect 0 0 259 120 Hall", "{role.name} rect 90 0 40 30 Way 123"])
  expect Plan(source).tags.any(it => it.part == 1 and it.key == "123")
  expect_rules(source)
}
