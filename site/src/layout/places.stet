// Lists the places where a key might go, and tells which are free, for a part of any kind.
import ../geometry/grid { Point, Rect, mm }
import ../geometry/plane { Segment, Vec }
import ../rules/sheet { Sheet, clearance, word_height, word_width }
import ./features { Feature }
import ./pen
import ./regions { Regions }

pub const lead_width = 7

const search_step = 15
const max_anchors = 40

// A key is this far from the middle of a line that it's beside. Any farther needs a lead line.
const close_gap = 42.0
const longest_lead = 28 * mm
pub const lead_gaps: List<F64> = [90.0, 140.0, 200.0, F64(longest_lead)]

const directions = [
  Vec(1, 0), Vec(0, -1), Vec(0, 1), Vec(-1, 0), Vec(1, -1), Vec(1, 1), Vec(-1, -1), Vec(-1, 1),
]

// A place for a key that's `cell_count` cells long.
pub data Place { centre: Vec, cell_count: Int, lead: Segment? = none }

fn key_size(cell_count: Int) -> Vec { Vec(F64(word_width(cell_count)), F64(word_height)) }

// Where the key would be written, once it's rounded to the sheet's unit.
pub fn Place.bounds(self) -> Rect {
  Point { x, y } = (@centre - key_size(@cell_count) / 2.0).point()
  Rect { left: x, top: y, right: x + word_width(@cell_count), bottom: y + word_height }
}

// The centres at which a key and its margin would be within these bounds.
pub fn outward_from_middle(bounds: Rect, cell_count: Int) -> List<Vec> {
  columns = ((bounds.width() - word_width(cell_count)) / 2 - clearance).floor_div(search_step)
  rows = ((bounds.height() - word_height) / 2 - clearance).floor_div(search_step)
  var offsets = List<Vec>()
  for row in -rows..=rows {
    for column in -columns..=columns { offsets.push(Vec(F64(column), F64(row)) * F64(search_step)) }
  }

  middle = plane.centre_of(bounds)
  offsets.sorted_by(offset => offset.dot(offset)).map(offset => middle + offset)
}

// A point from which to leave a feature, and a way to go.
pub data Exit { anchor: Vec, way: Vec }

pub fn Exit.behind(self, depth: F64) -> Vec { @anchor - @way * depth }

// A search for a place beside one feature, within the part of the paper that keys may use.
pub type Search {
  page: read Sheet,
  regions: read Regions,
  frame: Rect,
  middle: Vec,
  cell_count: Int,
  obstacles: List<Segment>,
}

pub fn Search.new(
  page: Sheet,
  regions: Regions,
  frame: Rect,
  feature: Feature,
  cell_count: Int,
) -> Search {
  (middle, obstacles) = (plane.centre_of(feature.bounds), obstacles_near(page, feature.bounds))
  Search { page, regions, frame, middle, cell_count, obstacles }
}

// These are spread along some of the feature's lines, from its middle outward.
pub fn Search.exits_from(self, lines: [Segment]) -> List<Exit> {
  points = lines.flat_map(line => line.samples(F64(2 * mm)))
  count = min(points.size, max_anchors)
  List
    .filled_by(count, i => points[i * points.size / count])
    .sorted_by(it => it.distance_to(@middle))
    .flat_map(anchor => directions.map(way => Exit { anchor, way }))
}

// The place that's `gap` from an exit. Its lead line, if it needs one, starts `depth` behind that.
pub fn Search.place_off(self, exit: Exit, gap: F64, depth: F64 = 0.0) -> Place {
  Exit { anchor, way } = exit
  size = key_size(@cell_count)
  centre = anchor + way * gap + Vec(way.x * size.x, way.y * size.y) / 2.0
  if gap == close_gap { return Place { centre, cell_count: @cell_count } }

  lead = Segment(exit.behind(depth), anchor + way * (gap - F64(clearance + lead_width)))
  Place { centre, cell_count: @cell_count, lead }
}

// Of the free places that a rule allows, this is the best of the nearest.
pub fn Search.nearest(self, exits: [Exit], allows: fn(Place) -> Bool) -> Place? {
  for gap in [close_gap] + lead_gaps {
    usable = @usable(exits.map(exit => @place_off(exit, gap)), allows)
    if @best(usable) is some(best) { return best }
  }

  none
}

// The places that are free and that a rule allows. The slowest test comes last.
pub fn Search.usable(self, all: [Place], allows: fn(Place) -> Bool) -> List<Place> {
  all.filter(place => {
    @frame.encloses(place.bounds())
      and place.lead_avoids(@obstacles)
      and allows(place)
      and place.fits(@page)
  })
}

pub fn Search.best(self, all: [Place]) -> Place? { all.min_by(place => @awkwardness(place)) }

// Bare paper is best, since a key that's in an area could be taken for that area's own. After that,
// a lead line should point squarely at its feature.
//
// This only ranks places, and goes by the centre before it's rounded. In a wide doorway that may be
// just on an area's edge, so going by `bounds` instead would move some keys.
fn Search.awkwardness(self, place: Place) -> (Bool, F64) {
  outward = Segment(@middle, place.centre).direction()
  aim = place.lead.map(lead => lead.direction().dot(outward)) else 1.0
  (@regions.part_at(place.centre) is not none, -aim)
}

// The lines that a lead line from these bounds might meet. The nearest come first, since they're
// the likeliest to end the search.
fn obstacles_near(page: Sheet, bounds: Rect) -> List<Segment> {
  (reach, middle) = (bounds.grown(longest_lead), plane.centre_of(bounds))
  page.strokes
    .filter(it => not reach.is_missed_by(it.from, it.to))
    .map(pen.line_of)
    .sorted_by(line => line.distance_to(middle))
}

// Once a lead line has left its feature, it may not touch any line, or a finger would lose it.
fn Place.lead_avoids(self, obstacles: [Segment]) -> Bool {
  lead = @lead else return true
  free_part = Segment(lead.from + lead.direction() * F64(4 * mm), lead.to)
  obstacles.all(line => free_part.gap_to(line) > F64(pen.width(:wall)))
}

fn Place.fits(self, page: Sheet) -> Bool {
  if @lead is some(lead) and not page.allows(pen.stroke(lead, lead_width)) { return false }
  page.has_room(@bounds())
}
