// Looks for a place for each key. This only proposes places, and the sheet decides.
import ../geometry/grid { Point, Rect, mm }
import ../geometry/plane { Segment, Vec }
import ../rules/legend { Key, Legend }
import ../rules/sheet { Sheet, Word, clearance, word_height, word_width }
import ./features { Feature }
import ./openings { Cut, Opening }
import ./pen
import ./regions { Regions }

pub const lead_width = 7

const search_step = 15
const max_anchors = 40

// A key is this far from the middle of a line that it's beside. Any farther needs a lead line.
const close_gap = 42.0
const longest_lead = 28 * mm
const gaps = [close_gap, 90.0, 140.0, 200.0, F64(longest_lead)]

// An area's lead line goes this far into it, so that it doesn't seem to name the wall.
const lead_depth = 15.0

// A key feels as if it belongs to any line that's this near, beyond its own bare margin.
const elbow_room = 3 * mm

const directions = [
  Vec(1, 0), Vec(0, -1), Vec(0, 1), Vec(-1, 0), Vec(1, -1), Vec(1, 1), Vec(-1, -1), Vec(-1, 1),
]

// A key, as it was written on the sheet for one part.
pub data Tag { key part: Int, key: Key, bounds: Rect, lead: Segment? }

// A place for a key that's `cell_count` cells long.
type Place { centre: Vec, cell_count: Int, lead: Segment? = none }

fn key_size(cell_count: Int) -> Vec { Vec(F64(word_width(cell_count)), F64(word_height)) }

fn Place.bounds(self) -> Rect {
  Point { x, y } = (@centre - key_size(@cell_count) / 2.0).point()
  Rect { left: x, top: y, right: x + word_width(@cell_count), bottom: y + word_height }
}

// What's on the sheet, and the part of the paper that keys may use.
type Surroundings { all: [Feature], regions: read Regions, frame: Rect }

// The last words on the sheet are the tags' keys, each in its tag's place.
pub spec fn are_written(tags: [Tag], words: [Word]) -> Bool {
  tags.size <= words.size
    and every i in 0..tags.size { spells(words[words.size - tags.size + i], tags[i]) }
}

spec fn spells(word: Word, tag: Tag) -> Bool {
  word.at.x == tag.bounds.left
    and word.at.y == tag.bounds.top
    and word.cells == legend.spelled(tag.key)
}

spec fn is_own_key(part: Int, key: Str, all: [Feature], keys: Legend) -> Bool {
  any feature in all {
    feature.part == part
      and any entry in keys.entries { entry.label == feature.label and entry.key == key }
  }
}

pub spec fn is_at_own_doorway(tag: Tag, all: [Feature]) -> Bool {
  any own in all {
    own.part == tag.part
      and (own.role != :doorway or tag.lead is not none or needs_no_lead(tag.bounds, own, all))
  }
}

spec fn needs_no_lead(key: Rect, own: Feature, all: [Feature]) -> Bool {
  every other in all {
    if other.role == :doorway and other.label != own.label {
      key.squared_distance_to(other.bounds) >= 2 * 2 * key.squared_distance_to(own.bounds)
    }
  }
}

// Areas choose first, since a key says most when it's inside. A part that has no room gets no tag.
pub fn place_keys(
  edit page: Sheet,
  all: [Feature],
  regions: Regions,
  frame: Rect,
  keys: Legend,
) -> List<Tag> {
  claim every tag in result { is_own_key(tag.part, tag.key, all, keys) }
  claim every tag in result { is_at_own_doorway(tag, all) }
  claim page.words.size == old page.words.size + result.size and are_written(result, page.words)

  around = Surroundings { all, regions, frame }
  var tags = List<Tag>(), waiting = List<(Feature, Key)>()
  for feature in all {
    invariant every it in waiting { is_own_key(it.0.part, it.1, all, keys) }
    invariant every it in waiting {
      any own in all { identical(own, it.0) }
    }

    key = keys.entries[keys.position(feature.label) else continue].key
    match around.place_inside(page, feature, legend.spelled(key).size) {
      some(place) => tags.push(write_key(edit page, feature.part, key, place))
      none => waiting.push((feature, key))
    }
  }

  for (feature, key) in waiting {
    place = around.place_beside(page, feature, legend.spelled(key).size) else continue
    tags.push(write_key(edit page, feature.part, key, place))
  }

  tags
}

fn write_key(edit page: Sheet, part: Int, key: Key, place: Place) -> Tag {
  claim result.part == part and result.key == key
  claim result.bounds == place.bounds() and identical(result.lead, place.lead)
  claim page.words.last() is some(written)
    and page.words == old page.words + [written]
    and spells(written, result)

  bounds = place.bounds()
  word = Word { at: Point { x: bounds.left, y: bounds.top }, cells: legend.spelled(key) }
  if not page.write(word) { panic("the place was checked") }
  if place.lead is some(lead) and not page.draw(pen.stroke(lead, lead_width)) {
    panic("a lead line stops short of its key")
  }

  Tag { part, key, bounds, lead: place.lead }
}

// Finds the place in an area with the most elbow room, up to three times the usual. Of those, it
// takes the one that's nearest the middle.
fn Surroundings.place_inside(self, page: Sheet, feature: Feature, cell_count: Int) -> Place? {
  claim feature.role == :area or result is none

  if feature.role != :area { return none }

  var best: Place? = none, best_room = -1
  for centre in outward_from_middle(feature.bounds, cell_count) {
    place = Place { centre, cell_count }
    if @regions.part_at(centre) != feature.part { continue }
    while page.has_room(place.bounds().grown((best_room + 1) * elbow_room)) {
      if not @holds_key(feature, place) { break }
      (best, best_room) = (place, best_room + 1)
      if best_room == 3 { return best }
    }
  }

  best
}

// Where a doorway has opened a wall, no line keeps a key from reaching out of its area.
fn Surroundings.holds_key(self, feature: Feature, place: Place) -> Bool {
  bounds = place.bounds()
  corner = Point { x: bounds.left, y: bounds.top }
  fullest = Word { at: corner, cells: List.filled(place.cell_count, 63) }
  points = fullest.dots().map(dot => Vec.of(dot)) + [plane.centre_of(bounds)]
  points.all(point => @regions.part_at(point) == feature.part)
}

// The centres at which a key and its margin would be within these bounds.
fn outward_from_middle(bounds: Rect, cell_count: Int) -> List<Vec> {
  columns = ((bounds.width() - word_width(cell_count)) / 2 - clearance).floor_div(search_step)
  rows = ((bounds.height() - word_height) / 2 - clearance).floor_div(search_step)
  var offsets = List<Vec>()
  for row in -rows..=rows {
    for column in -columns..=columns { offsets.push(Vec(F64(column), F64(row)) * F64(search_step)) }
  }

  middle = plane.centre_of(bounds)
  offsets.sorted_by(offset => offset.dot(offset)).map(offset => middle + offset)
}

// The nearest place wins, but an area's key only goes in a neighbor if it can go nowhere else.
fn Surroundings.place_beside(self, page: Sheet, feature: Feature, cell_count: Int) -> Place? {
  claim if feature.role == :doorway and result is some(place) {
    place.lead is not none or needs_no_lead(place.bounds(), feature, @all)
  }

  exits = @exits_from(feature)
  obstacles = obstacles_near(page, feature.bounds)
  cuts: List<Cut> = if feature.role == :doorway { Opening(feature).cuts_in(@all) } else { [] }
  var last_resort: Place? = none
  for gap in gaps {
    places = exits.map(((anchor, way)) => place_off(feature, cell_count, anchor, way, gap))
    usable = places.filter(place => {
      @frame.encloses(place.bounds())
        and place.lead_avoids(obstacles)
        and @plainly_names(feature, place)
        and (feature.role != :doorway or @tells_doorway(feature, place, cuts))
        and place.fits(page)
    })

    neighbors = @neighbors_under(usable, feature)
    clear = usable.filter(place => not neighbors.any(it => @host_of(place) == it))
    if clear.min_by(place => @awkwardness(feature, place)) is some(best) { return best }
    if last_resort is none {
      last_resort = usable.min_by(place => @awkwardness(feature, place))
    }
  }

  last_resort
}

fn Surroundings.host_of(self, place: Place) -> Int? {
  @regions.part_at(plane.centre_of(place.bounds()))
}

// Of the areas that these places are in, those where an area's key would be in the wrong room.
fn Surroundings.neighbors_under(self, places: [Place], feature: Feature) -> List<Int> {
  if feature.role != :area { return [] }

  hosts = Set.of(places.filter_map(place => @host_of(place)))
  @regions.stack.filter_map(it => {
    is_neighbor =
      hosts.has(it.part) and it.part != feature.part and not regions.surrounds(it, feature)
    if is_neighbor { it.part } else { none }
  })
}

// Bare paper is best, since a key that's in an area could be taken for that area's own. After that,
// a lead line should point squarely at its feature.
fn Surroundings.awkwardness(self, feature: Feature, place: Place) -> (Bool, F64) {
  outward = Segment(plane.centre_of(feature.bounds), place.centre).direction()
  aim = place.lead.map(lead => lead.direction().dot(outward)) else 1.0
  (@regions.part_at(place.centre) is not none, -aim)
}

// The points from which to leave a feature, each with a way to go. From an area, that's outward.
fn Surroundings.exits_from(self, feature: Feature) -> List<(Vec, Vec)> {
  exits = anchors_of(feature).flat_map(anchor => directions.map(way => (anchor, way)))
  if feature.role != :area { return exits }
  exits.filter(((anchor, way)) => @regions.part_at(anchor - way * lead_depth) == feature.part)
}

// Points spread along a feature, from its middle outward.
fn anchors_of(feature: Feature) -> List<Vec> {
  lines = if feature.role == :doorway { feature.outline } else { feature.lines }
  points = lines.flat_map(line => line.samples(F64(2 * mm)))
  middle = plane.centre_of(feature.bounds)
  count = min(points.size, max_anchors)
  List
    .filled_by(count, i => points[i * points.size / count])
    .sorted_by(it => it.distance_to(middle))
}

// The place that's `gap` from a point of a feature.
fn place_off(feature: Feature, cell_count: Int, anchor: Vec, way: Vec, gap: F64) -> Place {
  size = key_size(cell_count)
  centre = anchor + way * gap + Vec(way.x * size.x, way.y * size.y) / 2.0
  if gap == close_gap { return Place { centre, cell_count } }

  tip = if feature.role == :area { anchor - way * lead_depth } else { anchor }
  Place {
    centre,
    cell_count,
    lead: Segment(tip, anchor + way * (gap - F64(clearance + lead_width))),
  }
}

// Whether a reader would take a key that's outside this feature to be its own.
fn Surroundings.plainly_names(self, feature: Feature, place: Place) -> Bool {
  place.lead is not none or (feature.role != :area and not @has_rival(feature, place))
}

fn Surroundings.has_rival(self, feature: Feature, place: Place) -> Bool {
  near = place.bounds().grown(clearance + elbow_room)
  @all.any(other => {
    other.role != :area
      and other.label != feature.label
      and not other.bounds.is_apart_from(near)
      and other.lines.any(line => not near.is_missed_by(line.from.point(), line.to.point()))
  })
}

// A doorway may be drawn well out from its wall, where a lead line would lead a finger to nothing.
fn Surroundings.tells_doorway(self, door: Feature, place: Place, cuts: [Cut]) -> Bool {
  if is_plainly_at(door, place.bounds(), @all) { return true }
  lead = place.lead else return false
  cuts.is_empty() or cuts.any(cut => cut.piece.distance_to(lead.from) <= openings.door_reach)
}

// Whether each doorway that doesn't share this one's name is at least twice as far from a key.
fn is_plainly_at(door: Feature, key: Rect, all: [Feature]) -> Bool {
  all.all(other => {
    other.role != :doorway
      or other.label == door.label
      or key.squared_distance_to(other.bounds) >= 4 * key.squared_distance_to(door.bounds)
  })
}

// The lines that a lead line from these bounds might meet. The nearest come first, since they're
// the likeliest to end the search.
fn obstacles_near(page: Sheet, bounds: Rect) -> List<Segment> {
  (reach, middle) = (bounds.grown(longest_lead), plane.centre_of(bounds))
  page.strokes
    .filter(it => not reach.is_missed_by(it.from, it.to))
    .map(pen.line_of)
    .sorted_by(line => line.distance_to(middle))
}

// Once a lead line has left its feature, it may not touch any line, or a finger would lose it.
fn Place.lead_avoids(self, obstacles: [Segment]) -> Bool {
  lead = @lead else return true
  free_part = Segment(lead.from + lead.direction() * F64(4 * mm), lead.to)
  obstacles.all(line => free_part.gap_to(line) > F64(pen.width(:wall)))
}

fn Place.fits(self, page: Sheet) -> Bool {
  if @lead is some(lead) and not page.allows(pen.stroke(lead, lead_width)) { return false }
  page.has_room(@bounds())
}
