// Lists whatever in a plan would be hard to read by touch, with the worst kinds first.
import ../geometry/plane { Vec }
import ../rules/drawing { Drawing }
import ./crossings { Crossing }
import ./plan { Plan }
import ./warning_checks
import ./warning_promises {
  are_routes_reported, are_strays_reported, are_symbols_reported, explains, reports,
}

// The list of warnings is in this order.
pub table Kind | title: Str                 | advice: Str {
  clash        | "Same texture"             | "Give one of them another texture."
  same_symbol  | "Same symbol"              | "There are only four. Drop a landmark, or make one an area."
  blocked      | "Route blocked"            | "Add a doorway"
  no_room      | "No room for a key"        | "Try larger paper, or drop something near it."
  strayed      | "Key in another room"      | "Try larger paper, or a shorter key."
  crowded      | "Too close"                | "Drop something there, or try larger paper."
  too_small    | "Too small"                | "Make it a landmark, or try larger paper."
  bare         | "Left bare"                | "Try fine dots, or larger paper."
  narrow_door  | "Narrow doorway"           | "Draw it along its wall, or try larger paper."
  idle_door    | "Stray doorway"            | "Keep the wall that it's in, or drop it."
  unnamed      | "No name"                  | "Name it, or drop it."
  wording      | "Missing from the braille" | "Word it another way."
}

pub data Warning {
  kind: Kind,
  message: Text,
  parts: List<Int> = [],

  // The place on the diagram, if there is one.
  at: Vec? = none,

  // Where a doorway would mend it.
  crossing: Crossing? = none,
}

pub fn find(source: Drawing, layout: Plan) -> List<Warning> {
  // Every clash reaches the list, as a clash, with the right parts and the right names.
  claim result.size >= layout.texturing.clashes.size
  claim every i in 0..layout.texturing.clashes.size {
    identical(result[i], warning_checks.about_clash(layout.texturing.clashes[i], source, layout))
  }

  claim every i in 0..layout.texturing.clashes.size {
    reports(result[i], layout.texturing.clashes[i], layout)
  }

  claim every i in 0..layout.texturing.clashes.size {
    explains(result[i], layout.texturing.clashes[i], source, layout)
  }

  // Landmarks with different names never share a symbol without a warning about one of the names.
  claim are_symbols_reported(layout.features, layout.features, result)

  // Wherever a route is found to cross a wall with no doorway, it's ringed within a finger spacing.
  claim are_routes_reported(layout.features, source.finger_spacing * 10, result)

  // A room's key is never in a neighbor that has another name, without a ring round it.
  claim are_strays_reported(layout, result)

  Kind.all.flat_map(kind => of_kind(kind, source, layout))
}

fn of_kind(kind: Kind, source: Drawing, layout: Plan) -> List<Warning> {
  claim kind != :same_symbol or are_symbols_reported(layout.features, layout.features, result)
  claim kind != :blocked or are_routes_reported(layout.features, source.finger_spacing * 10, result)
  claim kind != :strayed or are_strays_reported(layout, result)

  match kind {
    :clash => warning_checks.about_clashes(source, layout)
    :same_symbol => warning_checks.about_symbols(source, layout)
    :blocked => warning_checks.about_routes(source, layout)
    :no_room => warning_checks.about_missing_keys(source, layout)
    :strayed => warning_checks.about_stray_keys(source, layout)
    :crowded => warning_checks.about_crowding(source, layout)
    :too_small => warning_checks.about_small_areas(source, layout)
    :bare => warning_checks.about_bare_spots(source, layout)
    :narrow_door => warning_checks.about_narrow_doorways(source, layout)
    :idle_door => warning_checks.about_stray_doorways(source, layout)
    :unnamed => warning_checks.about_missing_names(source, layout)
    :wording => warning_checks.about_wording(source, layout)
  }
}

// The warnings that the page lists and rings. A long list is cut short, but never before a clash.
pub fn shown(all: [Warning], wanted: Int) -> List<Warning> {
  claim min(all.size, wanted) <= result.size <= all.size
  claim every i in 0..result.size { identical(result[i], all[i]) }
  claim every i in result.size..all.size { all[i].kind != :clash }

  through_clashes = (all.find_last_where(it => it.kind == :clash) else -1) + 1
  all[..max(min(all.size, wanted), through_clashes)]
}
