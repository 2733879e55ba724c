// There's a check here for each kind of warning, and each gives only that kind.
import ../geometry/band { Band }
import ../geometry/grid { mm }
import ../geometry/plane { Vec }
import ../rules/braille
import ../rules/drawing { Drawing }
import ../rules/texturing { Border }
import ./crossings
import ./crowding { Pinch }
import ./features { Feature }
import ./legend_pages
import ./pages
import ./placing { Tag }
import ./plan { Plan }
import ./regions
import ./warning_promises {
  are_routes_reported, are_strays_reported, are_symbols_reported, explains, is_route_reported,
  reports,
}
import ./warnings { Kind, Warning }

// Fewer marks than this don't feel like a pattern.
const least_marks = 3

fn spacing_of(source: Drawing) -> F64 { F64(source.finger_spacing * mm) }

fn millimetres(length: F64) -> Text { "{(length / F64(mm)).to_fixed(1)} mm" }

// A warning that picks out one part, and is ringed at its middle.
fn about_part(feature: Feature, source: Drawing, kind: Kind, what: Str) -> Warning {
  message = "{source.describe(feature.part)} {what}."
  Warning { kind, message, parts: [feature.part], at: plane.centre_of(feature.bounds) }
}

pub fn about_clashes(source: Drawing, layout: Plan) -> List<Warning> {
  layout.texturing.clashes.map(clash => about_clash(clash, source, layout))
}

pub fn about_clash(clash: Border, source: Drawing, layout: Plan) -> Warning {
  claim reports(result, clash, layout)
  claim explains(result, clash, source, layout)

  (upper, lower) = layout.contacts[clash]
  (small, large) = (layout.regions.stack[upper], layout.regions.stack[lower])
  shared = layout.texturing.textures[clash.a].title.lower_ascii()
  Warning {
    kind: :clash,
    message: "{source.describe(small.part)} touches {source.describe(large.part)}, and both are {shared}.",
    parts: [small.part, large.part],
    at: meeting_place(small, large),
  }
}

fn meeting_place(small: Feature, large: Feature) -> Vec? {
  middles = small.outline.map(edge => edge.at(0.5))
  middles.min_by(point => large.outline.map(edge => edge.distance_to(point)).sorted()[0])
}

// A landmark that has no name has a warning of its own.
pub fn about_symbols(source: Drawing, layout: Plan) -> List<Warning> {
  claim are_symbols_reported(layout.features, layout.features, result)

  all = layout.features

  // `earlier` has each name's first landmark.
  var earlier = List<Feature>(), found = List<Warning>()
  for at, landmark in all {
    invariant are_symbols_reported(earlier, all, found)
    invariant every done in all[..at] {
      if done.symbol is not none and not done.label.is_empty() {
        any it in earlier { it.label == done.label and it.symbol == done.symbol }
      }
    }

    symbol = landmark.symbol else continue
    if landmark.label.is_empty() { continue }
    if earlier.any(it => it.label == landmark.label and it.symbol == symbol) { continue }
    if earlier.first_where(it => it.symbol == symbol) is some(first) {
      (name, first_name) = (source.describe(landmark.part), source.describe(first.part))
      found.push(Warning {
        kind: :same_symbol,
        message: "{name} has the same symbol as {first_name}, a {symbol.name}.",
        parts: [landmark.part, first.part],
        at: plane.centre_of(landmark.bounds),
      })
    }

    earlier.push(landmark)
  }

  found
}

pub fn about_routes(source: Drawing, layout: Plan) -> List<Warning> {
  claim are_routes_reported(layout.features, source.finger_spacing * 10, result)

  all = layout.features
  var found = List<Warning>()
  for at, route in all {
    invariant every done in all[..at] {
      done.role != :route or is_route_reported(done, all, source.finger_spacing * 10, found)
    }

    if route.role == :route { found.append(about_route(route, all, source)) }
  }

  found
}

fn about_route(route: Feature, all: [Feature], source: Drawing) -> List<Warning> {
  claim is_route_reported(route, all, source.finger_spacing * 10, result)

  crossings.along(route, all, source.finger_spacing * mm).map(crossing => Warning {
    kind: :blocked,
    message: "{source.describe(route.part)} crosses a wall with no doorway.",
    parts: [route.part, crossing.wall],
    at: Vec.of(crossing.at),
    crossing,
  })
}

pub fn about_missing_keys(source: Drawing, layout: Plan) -> List<Warning> {
  layout.features.filter_map(feature => {
    if feature.label.is_empty() or layout.tags.any(tag => tag.part == feature.part) { return none }
    about_part(feature, source, :no_room, "has no key on the diagram")
  })
}

pub fn about_stray_keys(source: Drawing, layout: Plan) -> List<Warning> {
  claim are_strays_reported(layout, result)

  layout.tags.flat_map(
    tag => layout.regions.stack.filter_map(room => about_stray_key(room, tag, source, layout))
  )
}

// An area that has no name has a warning of its own.
fn about_stray_key(room: Feature, tag: Tag, source: Drawing, layout: Plan) -> Warning? {
  if tag.part != room.part { return none }

  middle = plane.centre_of(tag.bounds)
  host = try layout.regions.region_at(middle)
  if host.label == room.label or host.label.is_empty() or regions.surrounds(host, room) {
    return none
  }

  message = "{source.describe(room.part)} has its key in {source.describe(host.part)}."
  Warning { kind: :strayed, message, parts: [room.part, host.part], at: middle }
}

pub fn about_crowding(source: Drawing, layout: Plan) -> List<Warning> {
  spacing = spacing_of(source)
  pinches = crowding.pinches(layout.features, spacing)

  // An area that's thin all over has a warning of its own.
  thin = layout.regions.stack.filter(it => room_across(it) < spacing).map(it => it.part)
  pinches.filter(it => it.a != it.b or not thin.has(it.a)).map(it => about_pinch(it, source))
}

fn about_pinch(pinch: Pinch, source: Drawing) -> Warning {
  (a, b) = (source.describe(pinch.a), source.describe(pinch.b))
  message = match (pinch.a == pinch.b, pinch.gap > 0.0) {
    (false, true) => "{a} and {b} are {millimetres(pinch.gap)} apart."
    (false, false) => "{a} and {b} overlap."
    (true, true) => "{a} comes within {millimetres(pinch.gap)} of itself."
    (true, false) => "{a} runs back over itself."
  }

  Warning { kind: :crowded, message, parts: [pinch.a, pinch.b], at: pinch.at }
}

pub fn about_small_areas(source: Drawing, layout: Plan) -> List<Warning> {
  layout.features.filter_map(area => {
    if area.role != :area { return none }

    inside = room_across(area)
    if inside < spacing_of(source) {
      return about_part(area, source, :too_small, "is {millimetres(inside)} across")
    }

    is_smooth = layout.texturing.textures[area.label] == :smooth
    if is_smooth or layout.coverage[area.part].marks >= least_marks { return none }
    about_part(area, source, :too_small, "has no room for its texture")
  })
}

fn room_across(area: Feature) -> F64 {
  max(Band.covering(area.outline).width() - F64(area.width()), 0.0).round()
}

// An area that has hardly any marks is either smooth or too small, and that has its own warning.
pub fn about_bare_spots(source: Drawing, layout: Plan) -> List<Warning> {
  layout.regions.stack.filter_map(region => {
    coverage = layout.coverage[region.part]
    if coverage.marks < least_marks { return none }

    message = "{source.describe(region.part)} has a stretch with no texture."
    Warning { kind: :bare, message, parts: [region.part], at: try coverage.bare_spot }
  })
}

pub fn about_narrow_doorways(source: Drawing, layout: Plan) -> List<Warning> {
  layout.features.filter_map(door => {
    width = try layout.gap_widths.get(door.part)
    if width >= spacing_of(source) { return none }
    about_part(door, source, :narrow_door, "is {millimetres(width)} wide")
  })
}

pub fn about_stray_doorways(source: Drawing, layout: Plan) -> List<Warning> {
  layout.features.filter_map(door => {
    if door.role != :doorway or layout.gap_widths.has(door.part) { return none }
    about_part(door, source, :idle_door, "opens no wall")
  })
}

// Walls and doorways explain themselves.
pub fn about_missing_names(source: Drawing, layout: Plan) -> List<Warning> {
  layout.features.filter_map(feature => {
    if not feature.label.is_empty() or feature.role is :wall | :doorway { return none }
    about_part(feature, source, :unnamed, "isn't in the legend")
  })
}

pub fn about_wording(source: Drawing, layout: Plan) -> List<Warning> {
  var found = List<Warning>()
  names = layout.rows.map(row => row.name)
  for text in [source.title] + names {
    missing = braille.unwritable(text)
    if not missing.is_empty() {
      found.push(Warning { kind: :wording, message: "“{text}” is written without {missing}." })
    }
  }

  // The legend's heading has the title in it, so it's the first to be cut.
  heading = if layout.legend.is_empty() {
    copy source.title
  } else {
    legend_pages.heading(source.title)
  }

  var cut = names.filter(name => legend_pages.is_cut_off(source.page(), name))
  if pages.is_cut_off(source.page(), heading, pages.margin) { cut.insert(0, heading) }
  found + cut.map(text => Warning { kind: :wording, message: "“{text}” is cut short." })
}
