// Looks for a place for each key. This only proposes places, and the sheet decides.
import ../geometry/grid { Point, Rect, mm }
import ../geometry/plane { Segment, Vec }
import ../rules/braille
import ../rules/legend { Key, Legend }
import ../rules/sheet { Sheet, Word, clearance, word_height, word_width }
import ./features { Feature }
import ./pen
import ./regions { Regions }

pub const lead_width = 7

const key_size = Vec(F64(word_width(2)), F64(word_height))
const search_step = 15
const max_anchors = 40

// A key is this far from the middle of a line that it's beside. Any farther needs a lead line.
const close_gap = 42.0
const gaps = [close_gap, 90.0, 140.0, 200.0, 280.0]

// A key feels as if it belongs to any line that's this near, beyond its own bare margin.
const elbow_room = 3 * mm

const directions = [
  Vec(1, 0), Vec(0, -1), Vec(0, 1), Vec(-1, 0), Vec(1, -1), Vec(1, 1), Vec(-1, -1), Vec(-1, 1),
]

// A key, as it was written on the sheet for one part.
pub data Tag { key part: Int, key: Key, bounds: Rect, lead: Segment? }

type Place { centre: Vec, lead: Segment? = none }

fn Place.bounds(self) -> Rect {
  Point { x, y } = (@centre - key_size / 2.0).point()
  Rect { left: x, top: y, right: x + word_width(2), bottom: y + word_height }
}

// What's on the sheet, and the part of the paper that keys may use.
pub data Surroundings { all: List<Feature>, regions: Regions, frame: Rect }

// Areas choose first, since a key says most when it's inside. A part that has no room gets no tag.
pub fn place_keys(edit page: Sheet, around: Surroundings, keys: Legend) -> List<Tag> {
  var tags = List<Tag>(), waiting = List<(Feature, Key)>()
  for feature in around.all {
    key = keys.entries[keys.position(feature.label) else continue].key
    match around.place_inside(page, feature) {
      some(place) => tags.push(write_key(edit page, feature.part, key, place))
      none => waiting.push((feature, key))
    }
  }

  for (feature, key) in waiting {
    place = around.place_beside(page, feature) else continue
    tags.push(write_key(edit page, feature.part, key, place))
  }

  tags
}

fn write_key(edit page: Sheet, part: Int, key: Key, place: Place) -> Tag {
  bounds = place.bounds()
  word = Word { at: Point { x: bounds.left, y: bounds.top }, cells: braille.translate(key) }
  if not page.write(word) { panic("the place was checked") }
  if place.lead is some(lead) and not page.draw(pen.stroke(lead, lead_width)) {
    panic("a lead line stops short of its key")
  }

  Tag { part, key, bounds, lead: place.lead }
}

// Finds the place in an area with the most elbow room, up to three times the usual. Of those, it
// takes the one that's nearest the middle.
fn Surroundings.place_inside(self, page: Sheet, feature: Feature) -> Place? {
  if feature.role != :area { return none }

  var best: Place? = none, best_room = -1
  for centre in outward_from_middle(feature.bounds) {
    place = Place { centre }
    if @regions.part_at(centre) != feature.part { continue }
    while page.has_room(place.bounds().grown((best_room + 1) * elbow_room)) {
      (best, best_room) = (place, best_room + 1)
      if best_room == 3 { return best }
    }
  }

  best
}

// The centres at which a key and its margin would be within these bounds.
fn outward_from_middle(bounds: Rect) -> List<Vec> {
  columns = ((bounds.width() - word_width(2)) / 2 - clearance).floor_div(search_step)
  rows = ((bounds.height() - word_height) / 2 - clearance).floor_div(search_step)
  var offsets = List<Vec>()
  for row in -rows..=rows {
    for column in -columns..=columns { offsets.push(Vec(F64(column), F64(row)) * F64(search_step)) }
  }

  middle = plane.centre_of(bounds)
  offsets.sorted_by(offset => offset.dot(offset)).map(offset => middle + offset)
}

fn Surroundings.place_beside(self, page: Sheet, feature: Feature) -> Place? {
  anchors = anchors_of(feature)
  for gap in gaps {
    places = anchors.flat_map(
      anchor => directions.filter_map(way => @place_off(feature, anchor, way, gap))
    )

    for place in places.sorted_by(it => @awkwardness(feature, it)) {
      if @frame.encloses(place.bounds()) and fits(page, place) { return place }
    }
  }

  none
}

// Bare paper is best, since a key that's in an area could be taken for that area's own. After that,
// a lead line should point squarely at its feature.
fn Surroundings.awkwardness(self, feature: Feature, place: Place) -> (Bool, F64) {
  outward = Segment(plane.centre_of(feature.bounds), place.centre).direction()
  aim = place.lead.map(lead => lead.direction().dot(outward)) else 1.0
  (@regions.part_at(place.centre) is not none, -aim)
}

// Points spread along a feature, from its middle outward.
fn anchors_of(feature: Feature) -> List<Vec> {
  lines = if feature.role == :doorway { feature.outline } else { feature.lines }
  points = lines.flat_map(line => line.samples(F64(2 * mm)))
  middle = plane.centre_of(feature.bounds)
  count = min(points.size, max_anchors)
  List
    .filled_by(count, i => points[i * points.size / count])
    .sorted_by(it => it.distance_to(middle))
}

// The place that's `gap` from a point of a feature, if a key there would plainly be that feature's.
fn Surroundings.place_off(self, feature: Feature, anchor: Vec, way: Vec, gap: F64) -> Place? {
  centre = anchor + way * gap + Vec(way.x * key_size.x, way.y * key_size.y) / 2.0
  if gap == close_gap {
    place = Place { centre }
    return if feature.role == :area or @has_rival(feature, place) { none } else { place }
  }

  // An area's lead line goes a little way into it, so that it doesn't seem to name the wall.
  tip = if feature.role == :area { anchor - way * 15.0 } else { anchor }
  if feature.role == :area and @regions.part_at(tip) != feature.part { return none }
  Place { centre, lead: Segment(tip, anchor + way * (gap - F64(clearance + 7))) }
}

fn Surroundings.has_rival(self, feature: Feature, place: Place) -> Bool {
  near = place.bounds().grown(clearance + elbow_room)
  @all.any(other => {
    other.role != :area
      and other.label != feature.label
      and not other.bounds.is_apart_from(near)
      and other.lines.any(line => not near.is_missed_by(line.from.point(), line.to.point()))
  })
}

// Once a lead line has left its feature, it may not touch any line, or a finger would lose it.
fn fits(page: Sheet, place: Place) -> Bool {
  if not page.has_room(place.bounds()) { return false }

  lead = place.lead else return true
  free_part = Segment(lead.from + lead.direction() * 40.0, lead.to)
  page.allows(pen.stroke(lead, lead_width))
    and page.strokes.all(
      it => free_part.gap_to(Segment(Vec.of(it.from), Vec.of(it.to))) > F64(it.width)
    )
}
