// Reads the finished sheet as a finger would, knowing nothing of how it was drawn.
import ../geometry/plane { Segment, Vec }
import ../rules/drawing { Drawing, Role }
import ../rules/sheet { Stroke }
import ../rules/texture { Texture }
import ../samples/samples { Sample }
import ./fixtures { drawing_of }
import ./legend_pages { Swatch }
import ./openings { Opening }
import ./pen
import ./plan { Plan }
import ./warnings

fn line_of(stroke: Stroke) -> Segment { Segment(Vec.of(stroke.from), Vec.of(stroke.to)) }

// Walls, routes, symbols and lead lines have other widths.
fn marks_among(strokes: [Stroke]) -> List<Stroke> { strokes.filter(it => it.width is 5 | 8 | 20) }

// What a finger would take one mark for. A line is only part of a grid if another runs into it.
fn feel_of(mark: Stroke, marks: [Stroke]) -> Texture {
  (is_level, is_upright) = (mark.from.y == mark.to.y, mark.from.x == mark.to.x)
  if is_level and is_upright {
    return if mark.width > 15 { :dots } else { :sand }
  }

  if not is_level and not is_upright { return :slants }

  is_crossed =
    marks.any(it => (it.from.y == it.to.y) != is_level and line_of(it).gap_to(line_of(mark)) < 0.5)
  if is_crossed { :grid } else if is_level { :rows } else { :dashes }
}

fn feels(marks: [Stroke]) -> Set<Texture> { Set.of(marks.map(mark => feel_of(mark, marks))) }

fn marks_in(layout: Plan, part: Int) -> List<Stroke> {
  marks_among(layout.diagram.raised.strokes)
    .filter(it => layout.regions.part_at(line_of(it).at(0.5)) == part)
}

// An area with no name has no row, and is smooth.
fn listed_for(label: Str, layout: Plan) -> Texture {
  row = layout.row_for(label) else return :smooth
  :area(listed) = row.swatches[0] else panic("a room's swatch isn't a texture")
  listed
}

// No room has a mark of any texture but the legend's, and one that has too few is reported.
pub fn expect_textures_as_in_legend(source: Drawing, layout: Plan) {
  reported = warnings.find(source, layout).filter(it => it.kind == :too_small)
  for room in layout.regions.stack {
    listed = listed_for(room.label, layout)
    marks = marks_in(layout, room.part)
    for felt in feels(marks) { expect felt == listed }

    expect listed == :smooth or marks.size >= 3 or reported.any(it => it.parts == [room.part])
  }
}

// Steps across and down the sheet by the finger spacing. Wherever a step goes from one label to
// another that has the same swatch, the page has to show a clash between them.
pub fn expect_neighbors_told_apart(source: Drawing, layout: Plan) {
  (paper, step) = (source.page(), source.finger_spacing * 10)
  var neighbors = Set<(Int, Int)>()
  for y in 0..paper.bottom by 50 {
    for x in 0..paper.right by 50 {
      here = Vec(F64(x), F64(y))
      part = layout.regions.part_at(here) else continue
      for way in [Vec(1, 0), Vec(0, 1), Vec(-1, 0), Vec(0, -1)] {
        other = layout.regions.part_at(here + way * F64(step)) else continue
        _ = neighbors.add((part, other))
      }
    }
  }

  clashes = warnings.shown(warnings.find(source, layout), 0).filter(it => it.kind == :clash)
  reported = clashes.map(it => it.parts.map(part => source.parts[part].label()).sorted())
  for (part, other) in neighbors {
    labels = [part, other].map(it => source.parts[it].label()).sorted()
    is_clash =
      labels[0] != labels[1] and listed_for(labels[0], layout) == listed_for(labels[1], layout)
    expect reported.has(labels) == is_clash
  }
}

// A named part has one key or a warning, and a room's key is in that room or leads into it.
pub fn expect_keys_at_their_parts(source: Drawing, layout: Plan) {
  keyless = warnings.find(source, layout).filter(it => it.kind == :no_room)
  for index, part in source.parts {
    tags = layout.tags.filter(tag => tag.part == index)
    wanted = if part.is_kept and not part.label().is_empty() { 1 } else { 0 }
    expect tags.size + keyless.count(it => it.parts == [index]) == wanted
    if part.role == :area and tags.first() is some(tag) {
      tip = tag.lead?.from else plane.centre_of(tag.bounds)
      expect layout.regions.part_at(tip) == index
      word = layout.diagram.raised.words.first_where(it => it.bounds() == tag.bounds)
        else panic("no word")
      expect tag.lead is not none
        or word.dots().all(dot => layout.regions.part_at(Vec.of(dot)) == index)
    }
  }
}

// A room's key that's in an area with another name is ringed, unless the room is in that area too.
pub fn expect_no_key_next_door_unannounced(source: Drawing, layout: Plan) {
  areas = layout.regions
  found = warnings.find(source, layout).filter(it => it.kind == :strayed)
  expect found.all(warning => areas.stack.any(room => room.part == warning.parts[0]))
  for room in areas.stack {
    middle =
      layout.tags.first_where(it => it.part == room.part).map(it => plane.centre_of(it.bounds))
    about = found.filter(it => it.parts[0] == room.part)
    host = areas.stack.first_where(it => middle is some(at) and plane.encloses(it.outline, at))
    if host is some(other) and other.label != room.label and not other.label.is_empty() {
      outside = room.outline
        .flat_map(edge => edge.samples(2.0))
        .filter(point => not plane.encloses(other.outline, point))
      overhang = outside.filter_map(at => other.outline.map(it => it.distance_to(at)).min()).max()

      // The two outlines' ink runs together if they're within a millimetre.
      if (overhang else 0.0) > 10.0 { expect about.size == 1 }
      if (overhang else 0.0) < 2.0 { expect about.is_empty() }
      expect about.all(it => it.parts == [room.part, other.part] and it.at == middle)
    } else {
      expect about.is_empty()
    }
  }
}

// A doorway's key is plainly nearer to it than to any other name's, or has a line to its gap.
pub fn expect_keys_at_their_doorways(layout: Plan) {
  doors = layout.features.filter(it => it.role == :doorway)
  walls = layout.features.filter(it => it.has_walls()).flat_map(it => it.outline)
  for own in doors {
    tag = layout.tags.first_where(it => it.part == own.part) else continue
    middle = plane.centre_of(tag.bounds)
    twice = 2.0 * middle.distance_to(plane.centre_of(own.bounds))
    others = doors.filter(it => it.label != own.label).map(it => plane.centre_of(it.bounds))
    if others.all(it => middle.distance_to(it) > twice - 0.001) { continue }

    lead = tag.lead else panic("“{tag.key}” is too near another doorway, and has no lead line")
    expect layout.diagram.raised.strokes.has(pen.stroke(lead, 7))
    expect own.outline.any(edge => edge.distance_to(lead.from) < 0.001)

    // A stray doorway cuts no gap, and has a warning of its own.
    gaps = walls.filter_map(wall => {
      (start, end) = try Opening(own).band_for(wall).crossing(wall)
      wall.part(start, end)
    })

    expect gaps.is_empty() or gaps.any(gap => gap.distance_to(lead.from) <= 20.0)
  }
}

// A name has a swatch for each kind of kept part that has it, and its landmarks have that shape.
pub fn expect_every_kind_in_legend(source: Drawing, layout: Plan) {
  for row in layout.rows {
    kinds = source.parts.filter(it => it.is_kept and it.label() == row.label).map(it => it.role)
    expect row.swatches.map(kind_of) == Role.all.filter(kind => kinds.has(kind))
    for feature in layout.features.filter(it => it.label == row.label and it.role == :landmark) {
      sample = row.swatches[row.swatches.size - 1].strokes(Vec(0, 0))
      expect sample.size == feature.strokes().size
      for index, stroke in feature.strokes() {
        (drawn, listed) = (line_of(stroke), line_of(sample[index]))
        expect (drawn.to - drawn.from).distance_to(listed.to - listed.from) < 3.0
      }
    }
  }
}

table kind_of(swatch: Swatch) -> Role {
  :area(_)     => :area
  :wall        => :wall
  :route       => :route
  :doorway     => :doorway
  :landmark(_) => :landmark
}

test "each swatch feels like the texture that it stands for" {
  of = each(texture.raised)
  expect feels(marks_among(Swatch.area(of).strokes(Vec(130, 260)))) == Set.of([of])
}

test "each room feels like its swatch in the legend, and unlike every other room" {
  layout = Plan(Sample.clinic.open())
  var different = List<Set<Texture>>()
  for room in layout.regions.stack {
    inside = marks_among(layout.diagram.raised.strokes)
      .filter(it => plane.encloses(room.outline, Vec.of(it.from)))
    row = layout.row_for(room.label) else panic("no row")
    sample = marks_among(row.swatches[0].strokes(Vec(0, 0)))
    expect feels(inside) == feels(sample)
    expect Set.of(inside.map(it => it.width)) == Set.of(sample.map(it => it.width))
    if not different.has(feels(inside)) { different.push(feels(inside)) }
  }

  // There are eight rooms, and two of them share a name.
  expect different.size == 7
}

test "a corridor that falls between the grid's upright lines still feels like a grid" {
  source = drawing_of([
    "area rect 0 0 60 120 Office",
    "area rect 60 0 62 120 Kitchen",
    "area rect 122 0 9 120 Corridor",
    "area rect 131 0 128 120 Gym",
  ])
  layout = Plan(source)
  expect layout.row_for("kitchen")?.swatches == [Swatch.area(:rows)]
  expect layout.row_for("corridor")?.swatches == [Swatch.area(:grid)]
  expect feels(marks_in(layout, 1)) == Set.of([Texture.rows])
  expect feels(marks_in(layout, 2)) == Set.of([Texture.grid])
  expect warnings.find(source, layout).is_empty()
}

// The frame on A4 is 259 by 159 mm, so these walls make the numbers millimetres.
fn corridor(shape: Str, of: Texture) -> Drawing {
  var source = drawing_of(["area {shape} Corridor", "wall line 0,0 0,150 259,150"])
  source.textures["corridor"] = of
  source
}

test "a narrow room has the legend's texture or a warning, whatever its shape and place" {
  (at, width) = (40 + each(0..6), each(5, 7, 9, 12))
  (side, end) = (at + width, at + 60)
  shape = each(
    "rect {at} {at} {width} 60",
    "rect {at} {at} 60 {width}",
    "rect {at} {at} {width} {width}",
    "polygon {at},{at} {side},{at} {end + width},{end} {end},{end}",
    "polygon {at},{at} {end},{at} {end},{side} {side},{side} {side},{end} {at},{end}",
    "polygon {at},10 {end},10 {end},{at} {side},{at} {side},{end} {at},{end}",
  )
  source = corridor(shape, each(texture.raised))
  expect_textures_as_in_legend(source, Plan(source))
}

test "a room's arm has its texture all the way along, or else a warning that points into it" {
  (top, width, drop) = (10 + each(0..4), each(4, 6, 8, 10, 14), each(0, 4, 60))
  arm = "40,{top} 140,{top + drop} 140,{top + drop + width} 40,{top + width}"
  source = corridor("polygon 0,0 40,0 {arm} 40,40 0,40", each(texture.raised))
  layout = Plan(source)

  // The drawing's corner is 19 mm across the sheet, and 36.5 mm down it.
  start = Vec(590.0, 365.0 + F64(top * 10 + width * 5))
  middle = Segment(start, start + Vec(1000.0, F64(drop * 10)))
  marks = marks_in(layout, 0).map(line_of)
  farthest = middle.samples(20.0).filter_map(at => marks.map(it => it.distance_to(at)).min()).max()
    else panic("the room has no marks")
  places = warnings.find(source, layout).filter(it => it.kind == :bare)
  expect farthest < 320.0 or places.size == 1
  expect farthest > 150.0 or places.is_empty()
  expect places.all(it => it.at is some(at) and middle.distance_to(at) <= F64(width * 5))
}

test "along a corridor, each doorway's number is at its own doorway, however those are drawn" {
  set_time_limit(120s)
  (width, depth) = (each(14, 18, 24, 32), each(14, 25))

  // Each doorway's left and right ends go in place of L and R.
  form = each("line L,45 R,45", "rect L 44 10 2", "line L,35 R,55", "polygon L,45 R,45 R,32 L,32")
  is_each_named = each(true, false)
  var lines: List<Text> = ["area rect 0 45 259 {depth} Corridor"]
  for i in 0..4 {
    shape = form.replace("L", "{i * width + 2}").replace("R", "{i * width + 12}")
    name = if is_each_named or i % 2 == 1 { "Door 10{i}" } else { "" }
    lines.push("area rect {i * width} 0 {width} 45 Office\ndoorway {shape} {name}")
  }

  source = drawing_of([lines.join("\n")])
  layout = Plan(source)
  expect_keys_at_their_parts(source, layout)
  expect_keys_at_their_doorways(layout)

  // Keys of three digits need 30 mm each. Given that, a warning won't do in place of one.
  if width >= 30 and depth == 25 {
    expect not warnings.find(source, layout).any(it => it.kind == :no_room)
  }
}

test "a narrow room's key is only next door if no lead line reaches the open, and is then ringed" {
  set_time_limit(120s)
  (width, depth) = (each(12, 20), each(0, 10, 20, 35))
  surroundings = each("area rect 0 0 259 150 Hall", "wall line 0,0 0,150 259,150")
  neighbor = each("Room 101", "Room 102", "")
  source = drawing_of([
    "area rect 70 {60 - depth} 50 {30 + 2 * depth} {neighbor}",
    "area rect 120 60 {width} 30 Room 102",
    "area rect {120 + width} {60 - depth} 50 {30 + 2 * depth} {neighbor}",
    surroundings,
  ])
  layout = Plan(source)
  expect_keys_at_their_parts(source, layout)
  expect_no_key_next_door_unannounced(source, layout)

  // The longest lead line is 28 mm, and the slot between the neighbors is too narrow for the key.
  tag = layout.tags.first_where(it => it.part == 1) else panic("it has no key")
  is_next_door = layout.regions.part_at(plane.centre_of(tag.bounds)) is some(0 | 2)
  expect is_next_door == (depth > 28)
  expect warnings.find(source, layout).count(it => it.kind == :strayed)
    == if is_next_door and neighbor == "Room 101" { 1 } else { 0 }
}
