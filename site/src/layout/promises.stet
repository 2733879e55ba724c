// The words in which Plan.new makes its claims. None of this runs.
import ../rules/drawing { Drawing }
import ../rules/legend
import ../rules/texturing { Border, Texturing }
import ./features { Feature }
import ./legend_pages { Row, Swatch }
import ./placing { Tag }
import ./regions { Regions }

// Each kept area has a region, with its label, and there are no other regions.
pub spec fn are_kept_areas(stack: [Feature], source: Drawing) -> Bool {
  has_them_all = every index in 0..source.parts.size {
    if source.parts[index].is_kept and source.parts[index].role == :area {
      any region in stack { region.part == index }
    }
  }

  has_them_all and every it in stack { it.role == :area and features.is_kept_part(it, source) }
}

// Each pair of regions that touch has a border, and each border has a pair that touch.
pub spec fn are_contacts(contacts: Map<Border, (Int, Int)>, areas: Regions, spacing: F64) -> Bool {
  has_them_all = every lower in 0..areas.stack.size {
    every upper in 0..lower {
      if areas.touches(upper, lower, spacing) {
        any border, _ in contacts {
          border.joins(areas.stack[upper].label, areas.stack[lower].label)
        }
      }
    }
  }

  has_them_all and every border, pair in contacts {
    lies_between(border, pair, areas) and areas.touches(pair.0, pair.1, spacing)
  }
}

pub spec fn lies_between(border: Border, pair: (Int, Int), areas: Regions) -> Bool {
  0 <= pair.0 < pair.1 < areas.stack.size
    and border.joins(areas.stack[pair.0].label, areas.stack[pair.1].label)
}

// There's a swatch for each feature that has this label, and no other.
pub spec fn is_explained(label: Str, swatches: [Swatch], all: [Feature], fills: Texturing) -> Bool {
  has_them_all = every feature in all {
    if feature.label == label {
      any swatch in swatches { feels_like(swatch, feature, fills) }
    }
  }

  has_them_all and every swatch in swatches {
    any feature in all {
      feature.label == label and feels_like(swatch, feature, fills)
    }
  }
}

pub spec fn feels_like(swatch: Swatch, feature: Feature, fills: Texturing) -> Bool {
  match swatch {
    :area(shown) => feature.role == :area and fills.textures.get(feature.label) == shown
    :landmark(shown) => feature.role == :landmark and feature.symbol == shown
    :wall => feature.role == :wall
    :route => feature.role == :route
    :doorway => feature.role == :doorway
  }
}

// This label has a texture. It's smooth if there's no name, or else any that was chosen by hand.
pub spec fn is_as_wished(label: Str, source: Drawing, fills: Texturing) -> Bool {
  fill = fills.textures.get(label) else return false
  if label.is_empty() { fill == :smooth } else { fill == (source.textures.get(label) else fill) }
}

pub spec fn lists_every_name(rows: [Row], source: Drawing) -> Bool {
  every part in source.parts {
    if part.is_kept and not part.label().is_empty() {
      any row in rows { row.label == part.label() }
    }
  }
}

pub spec fn names_a_kept_part(row: Row, source: Drawing) -> Bool {
  any part in source.parts {
    part.is_kept and row.label == part.label() and row.name == part.name.trim()
  }
}

// No two rows have the same key, or the same label.
pub spec fn are_distinct(rows: [Row]) -> Bool {
  every later in 0..rows.size {
    every earlier in 0..later {
      rows[earlier].key != rows[later].key and rows[earlier].label != rows[later].label
    }
  }
}

pub spec fn are_in_order(rows: [Row]) -> Bool {
  every i in 1..rows.size { legend.may_precede(rows[i - 1].key, rows[i].key) }
}

// A reader who looks up this tag's key finds its part's label.
pub spec fn leads_to_own_row(tag: Tag, rows: [Row], source: Drawing) -> Bool {
  part = source.parts.get(tag.part) else return false
  any row in rows { row.key == tag.key and row.label == part.label() }
}
