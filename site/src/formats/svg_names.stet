// Chooses among the names that an SVG gives a shape.
import html { Tag }

// Each is blank if the shape lacks it.
pub data Names {
  title: Text = "",
  aria_label: Text = "",
  writing: Text = "",
  group_title: Text = "",
  inkscape_label: Text = "",
  data_name: Text = "",
  id: Text = "",
}

pub fn Names.best(self) -> Text {
  ranked = [@title, @aria_label, @writing, @group_title, @inkscape_label, @data_name, @id]
  tidy(ranked.first_where(it => not it.is_blank()) else "")
}

// The names that are in a shape's own attributes.
pub fn Names.of(tag: Tag) -> Names {
  inkscape_label = tag.get("inkscape:label")
  Names {
    aria_label: tag.get("aria-label") else "",
    inkscape_label: inkscape_label else "",

    // Even a blank label from Inkscape takes the place of this.
    data_name: if inkscape_label is none { tag.get("data-name") else "" } else { "" },
    id: spoken_id(tag),
  }
}

// Editors make up ids such as "rect812", which would be no use as names.
fn spoken_id(tag: Tag) -> Text {
  id = tag.get("id") else ""
  is_made_up = id.strip_prefix(tag.name) is some(rest) and rest.bytes.any(it => it.is_digit())
  if is_made_up { "" } else { id.replace("_", " ").replace("-", " ") }
}

pub fn tidy(text: Str) -> Text { text.words().list().join(" ") }
