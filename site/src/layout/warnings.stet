// Lists whatever in a plan would be hard to read by touch, with the worst kinds first.
import ../geometry/band { Band }
import ../geometry/grid { mm }
import ../geometry/plane { Vec }
import ../rules/braille
import ../rules/drawing { Drawing }
import ../rules/texturing { Border }
import ./crossings { Crossing }
import ./crowding { Pinch }
import ./features { Feature }
import ./legend_pages
import ./openings { Opening }
import ./pages
import ./placing { Tag }
import ./plan { Plan }
import ./regions

// Fewer marks than this don't feel like a pattern.
const least_marks = 3

pub table Kind | title: Str                 | advice: Str {
  clash        | "Same texture"             | "Give one of them another texture."
  same_symbol  | "Same symbol"              | "There are only four. Drop a landmark, or make one an area."
  blocked      | "Route blocked"            | "Add a doorway"
  no_room      | "No room for a key"        | "Try larger paper, or drop something near it."
  strayed      | "Key in another room"      | "Try larger paper, or a shorter key."
  crowded      | "Too close"                | "Drop something there, or try larger paper."
  too_small    | "Too small"                | "Make it a landmark, or try larger paper."
  bare         | "Left bare"                | "Try fine dots, or larger paper."
  narrow_door  | "Narrow doorway"           | "Draw it along its wall, or try larger paper."
  idle_door    | "Stray doorway"            | "Keep the wall that it's in, or drop it."
  unnamed      | "No name"                  | "Name it, or drop it."
  wording      | "Missing from the braille" | "Word it another way."
}

pub data Warning {
  kind: Kind,
  message: Text,
  parts: List<Int> = [],

  // The place on the diagram, if there is one.
  at: Vec? = none,

  // Where a doorway would mend it.
  crossing: Crossing? = none,
}

pub fn find(source: Drawing, layout: Plan) -> List<Warning> {
  // Every clash reaches the list, as a clash, with the right parts and the right names.
  claim result.size >= layout.texturing.clashes.size
  claim every i in 0..layout.texturing.clashes.size {
    identical(result[i], about_clash(layout.texturing.clashes[i], source, layout))
  }

  claim every i in 0..layout.texturing.clashes.size {
    reports(result[i], layout.texturing.clashes[i], layout)
  }

  claim every i in 0..layout.texturing.clashes.size {
    explains(result[i], layout.texturing.clashes[i], source, layout)
  }

  // Landmarks with different names never share a symbol without a warning about one of the names.
  claim are_symbols_reported(layout.features, layout.features, result)

  // Wherever a route is found to cross a wall with no doorway, it's ringed within a finger spacing.
  claim are_routes_reported(layout.features, source.finger_spacing * 10, result)

  // A room's key is never in a neighbor that has another name, without a ring round it.
  claim are_strays_reported(layout, result)

  clashes = layout.texturing.clashes.map(clash => about_clash(clash, source, layout))
  symbols = about_symbols(layout.features, source)
  routes = about_routes(layout.features, source)
  clashes
    + symbols
    + routes
    + other_warnings(source, layout).sorted_by(warning => Int(warning.kind))
}

// Whether this is a clash's warning, which picks out a region on each side of the border.
spec fn reports(warning: Warning, clash: Border, layout: Plan) -> Bool {
  (upper, lower) = layout.contacts.get(clash) else return false
  (a, b) = (layout.regions.stack[upper], layout.regions.stack[lower])
  warning.kind == :clash and warning.parts == [a.part, b.part] and clash.joins(a.label, b.label)
}

// Whether its message names the parts that it picks out, and the texture that they share.
spec fn explains(warning: Warning, clash: Border, source: Drawing, layout: Plan) -> Bool {
  [a, b] = warning.parts else return false
  shared = layout.texturing.textures.get(clash.a) else return false
  warning.message
    == "{source.describe(a)} touches {source.describe(b)}, and both are {shared.title.lower_ascii()}."
}

// Wherever two names among some features share a symbol, one of them is warned of.
spec fn are_symbols_reported(features: [Feature], all: [Feature], found: [Warning]) -> Bool {
  every a in features {
    every b in features {
      are_two_names = a.label != b.label and not a.label.is_empty() and not b.label.is_empty()
      if are_two_names and a.symbol is not none and a.symbol == b.symbol {
        is_warned_of(a.label, all, found) or is_warned_of(b.label, all, found)
      }
    }
  }
}

spec fn is_warned_of(label: Str, all: [Feature], found: [Warning]) -> Bool {
  any warning in found {
    warning.kind == :same_symbol
      and warning.at is not none
      and any it in all { it.label == label and warning.parts.first() == it.part }
  }
}

spec fn are_routes_reported(all: [Feature], spacing: Int, found: [Warning]) -> Bool {
  every route in all {
    route.role != :route or is_route_reported(route, all, spacing, found)
  }
}

spec fn is_route_reported(route: Feature, all: [Feature], spacing: Int, found: [Warning]) -> Bool {
  every wall in all {
    if wall.role == :wall or wall.role == :area {
      every crossing in crossings.through(route, wall) {
        any warning in found { rings(warning, route.part, crossing, spacing) }
      }
    }
  }
}

spec fn rings(warning: Warning, route: Int, crossing: Crossing, spacing: Int) -> Bool {
  ringed = warning.crossing else return false
  warning.kind == :blocked
    and warning.parts.first() == route
    and identical(warning.at, some(Vec.of(ringed.at)))
    and ringed.at.is_within(spacing, crossing.at)
}

spec fn are_strays_reported(layout: Plan, found: [Warning]) -> Bool {
  every tag in layout.tags {
    every room in layout.regions.stack { is_stray_reported(room, tag, layout, found) }
  }
}

spec fn is_stray_reported(room: Feature, tag: Tag, layout: Plan, found: [Warning]) -> Bool {
  middle = plane.centre_of(tag.bounds)
  host = layout.regions.region_at(middle) else return true
  has_another_name = host.label != room.label and not host.label.is_empty()
  if tag.part == room.part and has_another_name and not regions.surrounds(host, room) {
    any warning in found {
      warning.kind == :strayed
        and warning.parts == [room.part, host.part]
        and identical(warning.at, some(middle))
    }
  }
}

// The warnings that the page lists and rings. A long list is cut short, but never before a clash.
pub fn shown(all: [Warning], wanted: Int) -> List<Warning> {
  claim min(all.size, wanted) <= result.size <= all.size
  claim every i in 0..result.size { identical(result[i], all[i]) }
  claim every i in result.size..all.size { all[i].kind != :clash }

  through_clashes = (all.find_last_where(it => it.kind == :clash) else -1) + 1
  all[..max(min(all.size, wanted), through_clashes)]
}

// This is the whole rule, from the drawing to the list that the page shows. If two regions touch
// and have different labels but one texture, a warning picks out two parts that have those labels.
pub proof fn no_clash_goes_unshown(
  source: Drawing,
  upper: Int,
  lower: Int,
  a: Str,
  b: Str,
  wanted: Int,
) {
  spec layout = Plan(source)
  spec areas = layout.regions

  require 0 <= upper < lower < areas.stack.size
  require areas.touches(upper, lower, F64(source.finger_spacing * 10))
  require a == areas.stack[upper].label and b == areas.stack[lower].label
  require a != b and layout.texturing.textures.get(a) == layout.texturing.textures.get(b)

  require find(source, layout) returns _

  claim any warning in shown(find(source, layout), wanted) { is_clash_of(warning, a, b, source) }

  found = find(source, layout)
  prove any clash in layout.texturing.clashes { clash.joins(a, b) }
  if layout.texturing.clashes.find_where(it => it.joins(a, b)) is some(i) {
    prove reports(found[i], layout.texturing.clashes[i], layout)
    prove is_clash_of(found[i], a, b, source)
    prove i < shown(found, wanted).size
    prove is_clash_of(shown(found, wanted)[i], a, b, source)
  }
}

spec fn is_clash_of(warning: Warning, a: Str, b: Str, source: Drawing) -> Bool {
  [one, other] = warning.parts else return false
  labels = (source.parts.get(one)?.label(), source.parts.get(other)?.label())
  warning.kind == :clash
    and ((labels.0 == a and labels.1 == b) or (labels.0 == b and labels.1 == a))
}

fn other_warnings(source: Drawing, layout: Plan) -> List<Warning> {
  spacing = F64(source.finger_spacing * mm)
  pinches = crowding.pinches(layout.features, spacing)

  // An area that's thin all over has a warning of its own.
  thin = layout.regions.stack.filter(it => room_across(it) < spacing).map(it => it.part)
  pinches.filter(it => it.a != it.b or not thin.has(it.a)).map(it => about_pinch(it, source))
    + layout.features.flat_map(feature => about_feature(feature, source, layout))
    + about_stray_keys(source, layout)
    + layout.regions.stack.filter_map(region => about_bare_spot(region, source, layout))
    + about_wording(source, layout)
}

fn millimetres(length: F64) -> Text { "{(length / F64(mm)).to_fixed(1)} mm" }

fn about_clash(clash: Border, source: Drawing, layout: Plan) -> Warning {
  claim reports(result, clash, layout)
  claim explains(result, clash, source, layout)

  (upper, lower) = layout.contacts[clash]
  (small, large) = (layout.regions.stack[upper], layout.regions.stack[lower])
  shared = layout.texturing.textures[clash.a].title.lower_ascii()
  Warning {
    kind: :clash,
    message: "{source.describe(small.part)} touches {source.describe(large.part)}, and both are {shared}.",
    parts: [small.part, large.part],
    at: meeting_place(small, large),
  }
}

fn meeting_place(small: Feature, large: Feature) -> Vec? {
  middles = small.outline.map(edge => edge.at(0.5))
  middles.min_by(point => large.outline.map(edge => edge.distance_to(point)).sorted()[0])
}

// A landmark that has no name has a warning of its own.
fn about_symbols(all: [Feature], source: Drawing) -> List<Warning> {
  claim are_symbols_reported(all, all, result)

  // `earlier` has each name's first landmark.
  var earlier = List<Feature>(), found = List<Warning>()
  for at, landmark in all {
    invariant are_symbols_reported(earlier, all, found)
    invariant every done in all[..at] {
      if done.symbol is not none and not done.label.is_empty() {
        any it in earlier { it.label == done.label and it.symbol == done.symbol }
      }
    }

    symbol = landmark.symbol else continue
    if landmark.label.is_empty() { continue }
    if earlier.any(it => it.label == landmark.label and it.symbol == symbol) { continue }
    if earlier.first_where(it => it.symbol == symbol) is some(first) {
      (name, first_name) = (source.describe(landmark.part), source.describe(first.part))
      found.push(Warning {
        kind: :same_symbol,
        message: "{name} has the same symbol as {first_name}, a {symbol.name}.",
        parts: [landmark.part, first.part],
        at: plane.centre_of(landmark.bounds),
      })
    }

    earlier.push(landmark)
  }

  found
}

fn about_routes(all: [Feature], source: Drawing) -> List<Warning> {
  claim are_routes_reported(all, source.finger_spacing * 10, result)

  var found = List<Warning>()
  for at, route in all {
    invariant every done in all[..at] {
      done.role != :route or is_route_reported(done, all, source.finger_spacing * 10, found)
    }

    if route.role == :route { found.append(about_route(route, all, source)) }
  }

  found
}

fn about_route(route: Feature, all: [Feature], source: Drawing) -> List<Warning> {
  claim is_route_reported(route, all, source.finger_spacing * 10, result)

  crossings.along(route, all, source.finger_spacing * mm).map(crossing => Warning {
    kind: :blocked,
    message: "{source.describe(route.part)} crosses a wall with no doorway.",
    parts: [route.part, crossing.wall],
    at: Vec.of(crossing.at),
    crossing,
  })
}

fn about_pinch(pinch: Pinch, source: Drawing) -> Warning {
  (a, b) = (source.describe(pinch.a), source.describe(pinch.b))
  message = match (pinch.a == pinch.b, pinch.gap > 0.0) {
    (false, true) => "{a} and {b} are {millimetres(pinch.gap)} apart."
    (false, false) => "{a} and {b} overlap."
    (true, true) => "{a} comes within {millimetres(pinch.gap)} of itself."
    (true, false) => "{a} runs back over itself."
  }

  Warning { kind: :crowded, message, parts: [pinch.a, pinch.b], at: pinch.at }
}

fn about_feature(feature: Feature, source: Drawing, layout: Plan) -> List<Warning> {
  spacing = F64(source.finger_spacing * mm)
  faults = [
    key_fault(feature, layout),
    area_fault(feature, layout, spacing),
    door_fault(feature, layout, spacing),
  ]
  faults.filter_map(fault => {
    (kind, what) = try fault
    message = "{source.describe(feature.part)} {what}."
    Warning { kind, message, parts: [feature.part], at: plane.centre_of(feature.bounds) }
  })
}

fn key_fault(feature: Feature, layout: Plan) -> (Kind, Text)? {
  if feature.label.is_empty() {
    // Walls and doorways explain themselves.
    if feature.role is :wall | :doorway { return none }
    return (:unnamed, "isn't in the legend")
  }

  if layout.tags.any(tag => tag.part == feature.part) { return none }
  (:no_room, "has no key on the diagram")
}

fn about_stray_keys(source: Drawing, layout: Plan) -> List<Warning> {
  claim are_strays_reported(layout, result)

  layout.tags.flat_map(
    tag => layout.regions.stack.filter_map(room => about_stray_key(room, tag, source, layout))
  )
}

// An area that has no name has a warning of its own.
fn about_stray_key(room: Feature, tag: Tag, source: Drawing, layout: Plan) -> Warning? {
  if tag.part != room.part { return none }

  middle = plane.centre_of(tag.bounds)
  host = try layout.regions.region_at(middle)
  if host.label == room.label or host.label.is_empty() or regions.surrounds(host, room) {
    return none
  }

  message = "{source.describe(room.part)} has its key in {source.describe(host.part)}."
  Warning { kind: :strayed, message, parts: [room.part, host.part], at: middle }
}

fn room_across(area: Feature) -> F64 {
  max(Band.covering(area.outline).width() - F64(area.width()), 0.0).round()
}

fn area_fault(feature: Feature, layout: Plan, spacing: F64) -> (Kind, Text)? {
  if feature.role != :area { return none }

  inside = room_across(feature)
  if inside < spacing { return (:too_small, "is {millimetres(inside)} across") }

  is_smooth = layout.texturing.textures[feature.label] == :smooth
  if is_smooth or layout.coverage[feature.part].marks >= least_marks { return none }
  (:too_small, "has no room for its texture")
}

// An area that has hardly any marks is either smooth or too small, and that has its own warning.
fn about_bare_spot(region: Feature, source: Drawing, layout: Plan) -> Warning? {
  coverage = layout.coverage[region.part]
  if coverage.marks < least_marks { return none }

  message = "{source.describe(region.part)} has a stretch with no texture."
  Warning { kind: :bare, message, parts: [region.part], at: try coverage.bare_spot }
}

fn door_fault(feature: Feature, layout: Plan, spacing: F64) -> (Kind, Text)? {
  if feature.role != :doorway { return none }

  width = Opening(feature).width_in(layout.features) else return (:idle_door, "opens no wall")
  if width < spacing { (:narrow_door, "is {millimetres(width)} wide") } else { none }
}

fn about_wording(source: Drawing, layout: Plan) -> List<Warning> {
  var found = List<Warning>()
  names = layout.rows.map(row => row.name)
  for text in [source.title] + names {
    missing = braille.unwritable(text)
    if not missing.is_empty() {
      found.push(Warning { kind: :wording, message: "“{text}” is written without {missing}." })
    }
  }

  // The legend's heading has the title in it, so it's the first to be cut.
  heading = if layout.legend.is_empty() {
    copy source.title
  } else {
    legend_pages.heading(source.title)
  }

  var cut = names.filter(name => legend_pages.is_cut_off(source.page(), name))
  if pages.is_cut_off(source.page(), heading, pages.margin) { cut.insert(0, heading) }
  found + cut.map(text => Warning { kind: :wording, message: "“{text}” is cut short." })
}
