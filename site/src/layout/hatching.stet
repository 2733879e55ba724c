// Turns a texture into real strokes. A fill pattern would be less work, but then the sheet couldn't
// check that the texture keeps away from the braille.
import ../geometry/band { Band }
import ../geometry/grid { Point, Rect }
import ../geometry/plane { Segment, Vec }
import ../rules/sheet { Sheet, Stroke, clearance }
import ../rules/texture { Texture }
import ./features { Feature }
import ./pen
import ./places
import ./placing { Tag }
import ./regions { Regions }

// A texture stops this far short of a line, so that the line can be followed.
const margin = 15

// A piece of line that's shorter than this would feel like a dot.
const shortest = 15.0

// A place is bare if there's no mark within four tiles of it, which is about 20 mm.
const tile_size = 50
const nearby_tiles = [0, -1, 1, -2, 2, -3, 3, -4, 4]
const quarters = [Vec(-0.25, -0.25), Vec(0.25, -0.25), Vec(-0.25, 0.25), Vec(0.25, 0.25)]

// Parallel lines, which are `pitch` apart.
type Ruling { along: Vec, pitch: F64 }

const level_lines = Ruling { along: Vec(1, 0), pitch: 35.0 }
const slanting_lines = Ruling { along: Vec.toward(-plane.full_turn / 8.0), pitch: 60.0 }
const grid_pitch = 55.0

// Neither kind of dot has braille's size or spacing, so that it isn't taken for writing.
table thickness(of: Texture) -> Int {
  :dots   => 20
  :sand   => 8
  :dashes => 8
  else    => 5
}

// The marks are counted from the paper's corner, so two rooms of one texture line up.
fn marks(of: Texture, bounds: Rect) -> List<Segment> {
  match of {
    :dots => staggered(bounds, 60, 52).map(at => Segment(at, at))
    :sand => staggered(bounds, 22, 19).map(at => Segment(at, at))
    :dashes => staggered(bounds, 50, 60).map(at => Segment(at - Vec(0, 17), at + Vec(0, 17)))
    :rows => ruled(bounds, level_lines)
    :slants => ruled(bounds, slanting_lines)
    :grid =>
      [Vec(1, 0), Vec(0, 1)].flat_map(along => ruled(bounds, Ruling { along, pitch: grid_pitch }))
    :smooth => []
  }
}

fn staggered(bounds: Rect, across: Int, down: Int) -> List<Vec> {
  var points = List<Vec>()
  for row in bounds.top / down..=bounds.bottom / down {
    for column in bounds.left / across..=bounds.right / across {
      points.push(Vec(F64(column * across + row % 2 * across / 2), F64(row * down)))
    }
  }

  points
}

fn ruled(bounds: Rect, ruling: Ruling) -> List<Segment> {
  Ruling { along, pitch } = ruling
  (middle, across) = (plane.centre_of(bounds), along.turned())
  radius = Vec(F64(bounds.width()), F64(bounds.height())).length() / 2.0
  count = (radius / pitch).ceil().to_int_clamped() + 1
  List.filled_by(2 * count + 1, index => {
    centre = middle + across * (F64(index - count) * pitch - middle.dot(across).floor_mod(pitch))
    Segment(centre - along * radius, centre + along * radius)
  })
}

// The bands have to cover every border. Then each piece that's left is wholly inside or wholly
// outside, and its middle tells which.
pub fn hatch(of: Texture, bounds: Rect, bands: [Band], is_inside: fn(Vec) -> Bool) -> List<Stroke> {
  // However little room there is, no part of a grid is left as plain lines.
  claim if of == :grid { is_woven(result) }

  width = thickness(of)
  reach = F64(width) / 2.0
  wider = bands.map(it => it.grown(reach, reach))
  strokes = trimmed(marks(of, bounds), width, wider, is_inside)
  if of != :grid { return strokes }

  woven(strokes, loose => trimmed([crossbar(loose)], width, wider, is_inside))
}

fn trimmed(
  lines: [Segment],
  width: Int,
  bands: [Band],
  is_inside: fn(Vec) -> Bool,
) -> List<Stroke> {
  var strokes = List<Stroke>()
  for line in lines {
    for piece in band.rub_out(line, bands) {
      is_whole_enough = piece.length() >= min(shortest, line.length())
      if is_whole_enough and is_inside(piece.at(0.5)) { strokes.push(pen.stroke(piece, width)) }
    }
  }

  strokes
}

// A narrow place may catch only the grid's level lines, or only its upright ones, and those would
// feel like another texture. So a line that meets no other gets a crossbar, or else is left out.
fn woven(strokes: [Stroke], bars_for: fn(Stroke) -> List<Stroke>) -> List<Stroke> {
  claim is_woven(result)
  claim every a in strokes {
    every b in strokes {
      if meet(a, b) { result.has(a) }
    }
  }

  var kept = List<Stroke>()
  for at, stroke in strokes {
    // A line's partner may be one that the loop hasn't reached yet.
    invariant every done in strokes[..at] {
      every other in strokes {
        if meet(done, other) { kept.has(done) }
      }
    }

    invariant every line in kept {
      (any other in kept { meet(line, other) })
        or (strokes.has(line) and any other in strokes { meet(line, other) })
    }

    if strokes.any(other => meet(stroke, other)) {
      kept.push(stroke)
    } else if bars_for(stroke).first_where(other => meet(stroke, other)) is some(bar) {
      kept.extend([stroke, bar])
    }
  }

  kept
}

// It reaches halfway to the next line, so the crossbars along a corridor join up.
fn crossbar(stroke: Stroke) -> Segment {
  line = pen.line_of(stroke)
  arm = line.direction().turned() * grid_pitch / 2.0
  Segment(line.at(0.5) - arm, line.at(0.5) + arm)
}

spec fn is_woven(strokes: [Stroke]) -> Bool {
  every stroke in strokes {
    any other in strokes { meet(stroke, other) }
  }
}

// Whether one stroke is level, the other is upright, and they have a point in common.
fn meet(a: Stroke, b: Stroke) -> Bool {
  claim result == (is_junction(a, b) or is_junction(b, a))

  runs_into(a, b) or runs_into(b, a)
}

// Each stroke's ends aren't both on one side of the other.
spec fn is_junction(level: Stroke, upright: Stroke) -> Bool {
  (x, y) = (upright.to.x, level.to.y)
  level.from.y == y
    and level.from.x != level.to.x
    and (level.from.x - x) * (level.to.x - x) <= 0
    and upright.from.x == x
    and upright.from.y != upright.to.y
    and (upright.from.y - y) * (upright.to.y - y) <= 0
}

fn runs_into(level: Stroke, upright: Stroke) -> Bool {
  level.from.y == level.to.y
    and upright.from.x == upright.to.x
    and spans(level.from.x, level.to.x, upright.from.x)
    and spans(upright.from.y, upright.to.y, level.from.y)
}

fn spans(from: Int, to: Int, at: Int) -> Bool {
  from != to and min(from, to) <= at <= max(from, to)
}

pub fn margins_round(lines: [Segment], width: Int) -> List<Band> {
  lines.map(line => Band.around(line, F64(margin + width / 2)))
}

fn margins_of(feature: Feature) -> List<Band> {
  match feature.role {
    :landmark => [Band.of(feature.bounds.grown(2 * margin))]
    :area => margins_round(feature.outline, feature.width())
    :route => margins_round(feature.lines, 2 * feature.width())
    :wall | :doorway => margins_round(feature.lines, feature.width())
  }
}

// How many marks a region had room for, and a place in it that's far from all of them, if any is.
pub data Coverage { marks: Int, bare_spot: Vec? }

pub fn fill(
  edit page: Sheet,
  region: Feature,
  of: Texture,
  all: [Feature],
  regions: Regions,
  tags: [Tag],
) -> Coverage {
  claim page.words == old page.words

  reach = region.bounds.grown(4 * margin)
  nearby = all.filter(it => not it.bounds.is_apart_from(reach))

  // The extra 2 allows for rounding a stroke's ends and its width.
  halos = page.words.map(word => word.bounds().grown(clearance + 2))
  bands = nearby.flat_map(margins_of)
    + halos.filter(halo => not halo.is_apart_from(reach)).map(halo => Band.of(halo))
    + margins_round(tags.filter_map(tag => tag.lead), places.lead_width)

  var drawn = List<Stroke>()
  for stroke in hatch(of, region.bounds, bands, point => regions.part_at(point) == region.part) {
    if page.draw(stroke) { drawn.push(stroke) }
  }

  Coverage { marks: mark_count(of, drawn), bare_spot: bare_spot(region, regions, drawn) }
}

// The sheet is cut into tiles, since measuring to every mark from every place would be slow.
fn bare_spot(region: Feature, regions: Regions, drawn: [Stroke]) -> Vec? {
  lines = drawn.map(pen.line_of)
  marked = Set.of(lines.flat_map(line => line.samples(F64(tile_size))).map(tile_at))
  Rect { left, top, right, bottom } = region.bounds
  for y in top / tile_size..=bottom.ceil_div(tile_size) {
    for x in left / tile_size..=right.ceil_div(tile_size) {
      if has_mark_near(Point { x, y }, marked) { continue }
      probes = quarters.map(offset => (Vec(F64(x), F64(y)) + offset) * F64(tile_size))
      if probes.first_where(it => regions.part_at(it) == region.part) is some(spot) { return spot }
    }
  }

  none
}

fn tile_at(place: Vec) -> Point { (place / F64(tile_size)).point() }

fn has_mark_near(tile: Point, marked: Set<Point>) -> Bool {
  nearby_tiles.any(down => {
    nearby_tiles.any(across => marked.has(Point { x: tile.x + across, y: tile.y + down }))
  })
}

// One line doesn't make a pattern, however many pieces it's cut into.
fn mark_count(of: Texture, strokes: [Stroke]) -> Int {
  match of {
    :rows => line_count(strokes, level_lines)
    :slants => line_count(strokes, slanting_lines)
    else => strokes.size
  }
}

fn line_count(strokes: [Stroke], ruling: Ruling) -> Int {
  across = ruling.along.turned() / ruling.pitch
  Set.of(strokes.map(it => Vec.of(it.from).dot(across).round().to_int_clamped())).size
}
