// Chooses a place for each key, by the rules for its kind of part. This only proposes places, and
// the sheet decides.
import ../geometry/grid { Point, Rect, mm }
import ../geometry/plane { Segment, Vec }
import ../rules/braille
import ../rules/legend { Key, Legend }
import ../rules/sheet { Sheet, Word, clearance }
import ./features { Feature }
import ./openings { Cut, Opening }
import ./pen
import ./places { Place, Search, lead_width }
import ./regions { Regions }

// An area's lead line goes this far into it, so that it doesn't seem to name the wall.
const lead_depth = 15.0

// A key feels as if it belongs to any line that's this near, beyond its own bare margin.
const elbow_room = 3 * mm

// A key, as it was written on the sheet for one part.
pub data Tag { key part: Int, key: Key, bounds: Rect, lead: Segment? }

// What's on the sheet, and the part of the paper that keys may use.
type Surroundings { all: [Feature], regions: read Regions, frame: Rect }

// The last words on the sheet are the tags' keys, each in its tag's place.
pub spec fn are_written(tags: [Tag], words: [Word]) -> Bool {
  tags.size <= words.size
    and every i in 0..tags.size { spells(words[words.size - tags.size + i], tags[i]) }
}

spec fn spells(word: Word, tag: Tag) -> Bool {
  word.at.x == tag.bounds.left
    and word.at.y == tag.bounds.top
    and word.cells == legend.spelled(tag.key)
}

spec fn is_own_key(part: Int, key: Str, all: [Feature], keys: Legend) -> Bool {
  any feature in all {
    feature.part == part
      and any entry in keys.entries { entry.label == feature.label and entry.key == key }
  }
}

pub spec fn is_at_own_doorway(tag: Tag, all: [Feature]) -> Bool {
  any own in all {
    own.part == tag.part
      and (own.role != :doorway or tag.lead is not none or needs_no_lead(tag.bounds, own, all))
  }
}

spec fn needs_no_lead(key: Rect, own: Feature, all: [Feature]) -> Bool {
  every other in all {
    if other.role == :doorway and other.label != own.label {
      key.squared_distance_to(other.bounds) >= 2 * 2 * key.squared_distance_to(own.bounds)
    }
  }
}

// Areas choose first, since a key says most when it's inside. A part that has no room gets no tag.
pub fn place_keys(
  edit page: Sheet,
  all: [Feature],
  regions: Regions,
  frame: Rect,
  keys: Legend,
) -> List<Tag> {
  claim every tag in result { is_own_key(tag.part, tag.key, all, keys) }
  claim every tag in result { is_at_own_doorway(tag, all) }
  claim page.words.size == old page.words.size + result.size and are_written(result, page.words)

  around = Surroundings { all, regions, frame }
  var tags = List<Tag>(), waiting = List<(Feature, Key)>()
  for feature in all {
    invariant every it in waiting { is_own_key(it.0.part, it.1, all, keys) }
    invariant every it in waiting {
      any own in all { identical(own, it.0) }
    }

    key = keys.entries[keys.position(feature.label) else continue].key
    match around.place_inside(page, feature, legend.spelled(key).size) {
      some(place) => tags.push(write_key(edit page, feature.part, key, place))
      none => waiting.push((feature, key))
    }
  }

  for (feature, key) in waiting {
    place = around.place_beside(page, feature, legend.spelled(key).size) else continue
    tags.push(write_key(edit page, feature.part, key, place))
  }

  tags
}

fn write_key(edit page: Sheet, part: Int, key: Key, place: Place) -> Tag {
  claim result.part == part and result.key == key
  claim result.bounds == place.bounds() and identical(result.lead, place.lead)
  claim page.words.last() is some(written)
    and page.words == old page.words + [written]
    and spells(written, result)

  bounds = place.bounds()
  word = Word { at: Point { x: bounds.left, y: bounds.top }, cells: legend.spelled(key) }
  if not page.write(word) { panic("the place was checked") }
  if place.lead is some(lead) and not page.draw(pen.stroke(lead, lead_width)) {
    panic("a lead line stops short of its key")
  }

  Tag { part, key, bounds, lead: place.lead }
}

// Finds the place in an area with the most elbow room, up to three times the usual. Of those, it
// takes the one that's nearest the middle.
fn Surroundings.place_inside(self, page: Sheet, feature: Feature, cell_count: Int) -> Place? {
  claim feature.role == :area or result is none

  if feature.role != :area { return none }

  var best: Place? = none, best_room = -1
  for centre in places.outward_from_middle(feature.bounds, cell_count) {
    place = Place { centre, cell_count }
    if @regions.part_at(centre) != feature.part { continue }
    while page.has_room(place.bounds().grown((best_room + 1) * elbow_room)) {
      if not @holds_key(feature, place) { break }
      (best, best_room) = (place, best_room + 1)
      if best_room == 3 { return best }
    }
  }

  best
}

// Where a doorway has opened a wall, no line keeps a key from reaching out of its area.
fn Surroundings.holds_key(self, feature: Feature, place: Place) -> Bool {
  bounds = place.bounds()
  corner = Point { x: bounds.left, y: bounds.top }

  // Whatever the key is, its dots are among these.
  fullest = Word { at: corner, cells: List.filled(place.cell_count, braille.all_six_dots) }
  points = fullest.dots().map(dot => Vec.of(dot)) + [plane.centre_of(bounds)]
  points.all(point => @regions.part_at(point) == feature.part)
}

// Each kind of part has its own rules for a key that isn't inside it.
fn Surroundings.place_beside(self, page: Sheet, feature: Feature, cell_count: Int) -> Place? {
  claim if feature.role == :doorway and result is some(place) {
    place.lead is not none or needs_no_lead(place.bounds(), feature, @all)
  }

  search = Search(page, @regions, @frame, feature, cell_count)
  match feature.role {
    :area => @place_by_area(feature, search)
    :doorway => @place_by_doorway(feature, search)
    :wall | :route | :landmark => @place_by_line(feature, search)
  }
}

// An area's key always has a lead line, which starts inside the area. The nearest place wins, but
// one in a neighbor is only taken if there's no other.
fn Surroundings.place_by_area(self, area: Feature, search: Search) -> Place? {
  exits =
    search.exits_from(area.lines).filter(it => @regions.part_at(it.behind(lead_depth)) == area.part)
  var last_resort: Place? = none
  for gap in places.lead_gaps {
    usable =
      search.usable(exits.map(exit => search.place_off(exit, gap, depth: lead_depth)), _ => true)
    neighbors = @neighbors_under(usable, area)
    clear = usable.filter(place => not neighbors.any(it => @host_of(place) == it))
    if search.best(clear) is some(best) { return best }
    if last_resort is none { last_resort = search.best(usable) }
  }

  last_resort
}

// Of the areas that these places are in, those where an area's key would be in the wrong room.
fn Surroundings.neighbors_under(self, usable: [Place], area: Feature) -> List<Int> {
  hosts = Set.of(usable.filter_map(place => @host_of(place)))
  @regions.stack.filter_map(it => {
    is_neighbor = hosts.has(it.part) and it.part != area.part and not regions.surrounds(it, area)
    if is_neighbor { it.part } else { none }
  })
}

// This goes by the key as it would be written, so that it agrees with "Key in another room".
fn Surroundings.host_of(self, place: Place) -> Int? {
  @regions.part_at(plane.centre_of(place.bounds()))
}

// A doorway's key is plainly at it, or else has a lead line to its gap. With no lead line, it also
// keeps clear of other names' lines. A doorway draws no lines, so its exits are on its outline.
fn Surroundings.place_by_doorway(self, door: Feature, search: Search) -> Place? {
  cuts = Opening(door).cuts_in(@all)
  search.nearest(search.exits_from(door.outline), place => match place.lead {
    none => not @has_rival(door, place) and is_plainly_at(door, place.bounds(), @all)
    some(lead) => is_plainly_at(door, place.bounds(), @all) or starts_in_gap(lead, cuts)
  })
}

// Whether each doorway that doesn't share this one's name is at least twice as far from a key.
fn is_plainly_at(door: Feature, key: Rect, all: [Feature]) -> Bool {
  all.all(other => {
    other.role != :doorway
      or other.label == door.label
      or key.squared_distance_to(other.bounds) >= 4 * key.squared_distance_to(door.bounds)
  })
}

// A doorway may be drawn well out from its wall, where a lead line would lead a finger to nothing.
// A stray one has no gap, so any lead line will do.
fn starts_in_gap(lead: Segment, cuts: [Cut]) -> Bool {
  cuts.is_empty() or cuts.any(cut => cut.piece.distance_to(lead.from) <= openings.door_reach)
}

// Any other key has a lead line, or else keeps clear of other names' lines.
fn Surroundings.place_by_line(self, feature: Feature, search: Search) -> Place? {
  exits = search.exits_from(feature.lines)
  search.nearest(exits, place => place.lead is not none or not @has_rival(feature, place))
}

// Whether a key is so near another name's wall, route or landmark that it might be that one's.
fn Surroundings.has_rival(self, feature: Feature, place: Place) -> Bool {
  near = place.bounds().grown(clearance + elbow_room)
  @all.any(other => {
    other.role != :area
      and other.label != feature.label
      and not other.bounds.is_apart_from(near)
      and other.lines.any(line => not near.is_missed_by(line.from.point(), line.to.point()))
  })
}
