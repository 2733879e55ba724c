// The words in which the warnings make their claims, and the proof of the rule for clashes. None of
// this runs.
import ../geometry/plane { Vec }
import ../rules/drawing { Drawing }
import ../rules/texturing { Border }
import ./crossings { Crossing }
import ./features { Feature }
import ./placing { Tag }
import ./plan { Plan }
import ./regions
import ./warnings { Warning, find, shown }

// Whether this is a clash's warning, which picks out a region on each side of the border.
pub spec fn reports(warning: Warning, clash: Border, layout: Plan) -> Bool {
  (upper, lower) = layout.contacts.get(clash) else return false
  (a, b) = (layout.regions.stack[upper], layout.regions.stack[lower])
  warning.kind == :clash and warning.parts == [a.part, b.part] and clash.joins(a.label, b.label)
}

// Whether its message names the parts that it picks out, and the texture that they share.
pub spec fn explains(warning: Warning, clash: Border, source: Drawing, layout: Plan) -> Bool {
  [a, b] = warning.parts else return false
  shared = layout.texturing.textures.get(clash.a) else return false
  warning.message
    == "{source.describe(a)} touches {source.describe(b)}, and both are {shared.title.lower_ascii()}."
}

// Wherever two names among some features share a symbol, one of them is warned of.
pub spec fn are_symbols_reported(features: [Feature], all: [Feature], found: [Warning]) -> Bool {
  every a in features {
    every b in features {
      are_two_names = a.label != b.label and not a.label.is_empty() and not b.label.is_empty()
      if are_two_names and a.symbol is not none and a.symbol == b.symbol {
        is_warned_of(a.label, all, found) or is_warned_of(b.label, all, found)
      }
    }
  }
}

spec fn is_warned_of(label: Str, all: [Feature], found: [Warning]) -> Bool {
  any warning in found {
    warning.kind == :same_symbol
      and warning.at is not none
      and any it in all { it.label == label and warning.parts.first() == it.part }
  }
}

pub spec fn are_routes_reported(all: [Feature], spacing: Int, found: [Warning]) -> Bool {
  every route in all {
    route.role != :route or is_route_reported(route, all, spacing, found)
  }
}

pub spec fn is_route_reported(
  route: Feature,
  all: [Feature],
  spacing: Int,
  found: [Warning],
) -> Bool {
  every wall in all {
    if wall.role == :wall or wall.role == :area {
      every crossing in crossings.through(route, wall) {
        any warning in found { rings(warning, route.part, crossing, spacing) }
      }
    }
  }
}

spec fn rings(warning: Warning, route: Int, crossing: Crossing, spacing: Int) -> Bool {
  ringed = warning.crossing else return false
  warning.kind == :blocked
    and warning.parts.first() == route
    and identical(warning.at, some(Vec.of(ringed.at)))
    and ringed.at.is_within(spacing, crossing.at)
}

pub spec fn are_strays_reported(layout: Plan, found: [Warning]) -> Bool {
  every tag in layout.tags {
    every room in layout.regions.stack { is_stray_reported(room, tag, layout, found) }
  }
}

spec fn is_stray_reported(room: Feature, tag: Tag, layout: Plan, found: [Warning]) -> Bool {
  middle = plane.centre_of(tag.bounds)
  host = layout.regions.region_at(middle) else return true
  has_another_name = host.label != room.label and not host.label.is_empty()
  if tag.part == room.part and has_another_name and not regions.surrounds(host, room) {
    any warning in found {
      warning.kind == :strayed
        and warning.parts == [room.part, host.part]
        and identical(warning.at, some(middle))
    }
  }
}

// This is the whole rule, from the drawing to the list that the page shows. If two regions touch
// and have different labels but one texture, a warning picks out two parts that have those labels.
pub proof fn no_clash_goes_unshown(
  source: Drawing,
  upper: Int,
  lower: Int,
  a: Str,
  b: Str,
  wanted: Int,
) {
  spec layout = Plan(source)
  spec areas = layout.regions

  require 0 <= upper < lower < areas.stack.size
  require areas.touches(upper, lower, F64(source.finger_spacing * 10))
  require a == areas.stack[upper].label and b == areas.stack[lower].label
  require a != b and layout.texturing.textures.get(a) == layout.texturing.textures.get(b)

  require find(source, layout) returns _

  claim any warning in shown(find(source, layout), wanted) { is_clash_of(warning, a, b, source) }

  found = find(source, layout)
  prove any clash in layout.texturing.clashes { clash.joins(a, b) }
  if layout.texturing.clashes.find_where(it => it.joins(a, b)) is some(i) {
    prove reports(found[i], layout.texturing.clashes[i], layout)
    prove is_clash_of(found[i], a, b, source)
    prove i < shown(found, wanted).size
    prove is_clash_of(shown(found, wanted)[i], a, b, source)
  }
}

spec fn is_clash_of(warning: Warning, a: Str, b: Str, source: Drawing) -> Bool {
  [one, other] = warning.parts else return false
  labels = (source.parts.get(one)?.label(), source.parts.get(other)?.label())
  warning.kind == :clash
    and ((labels.0 == a and labels.1 == b) or (labels.0 == b and labels.1 == a))
}
