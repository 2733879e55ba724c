// The drawings that come with the page, written in the same format that people can paste.
import ../formats/shape_list
import ../formats/shapes
import ../rules/drawing { Drawing }

const clinic_shapes: Str = embed "clinic.txt"
const park_shapes: Str = embed "park.txt"
const flat_shapes: Str = embed "flat.txt"

pub table Sample | title: Str   | hint: Str                    | text: Str {
  clinic         | "Eye clinic" | "A route through a building" | clinic_shapes
  park           | "Mill Park"  | "Areas inside other areas"   | park_shapes
  flat           | "New flat"   | "Nothing picked yet"         | flat_shapes
}

pub fn Sample.open(self) -> Drawing {
  parts = shapes.to_parts(shape_list.read(@text)) catch e {
    panic("a sample is unreadable: {e.message}")
  }

  var sample = Drawing { title: @title, parts }
  if self == :clinic {
    sample.textures["hall"] = :smooth
    sample.textures["stairs"] = :rows
  }

  sample
}
