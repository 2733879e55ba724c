// Writes pages as one PDF, which asks to be printed at its true size.
import ../geometry/grid { mm }
import ../layout/pages { Page, caption_size }

// A PDF is measured in points, of which there are 72 to the inch.
const points_per_unit = 72.0 / 25.4 / F64(mm)

// The objects are numbered from 1. The first three are shared, and then each page has two.
pub fn document(all: [Page]) -> Text {
  kids = List.filled_by(all.size, index => "{4 + 2 * index} 0 R").join(" ")
  var objects: List<Text> = [
    "<< /Type /Catalog /Pages 2 0 R /ViewerPreferences << /PrintScaling /None >> >>",
    "<< /Type /Pages /Kids [{kids}] /Count {all.size} >>",
    "<< /Type /Font /Subtype /Type1 /BaseFont /Helvetica /Encoding /WinAnsiEncoding >>",
  ]
  for page in all {
    objects.push(page_object(page, objects.size + 2))
    stream = commands(page)
    objects.push("<< /Length {stream.size} >>\nstream\n{stream}\nendstream")
  }

  with_index(objects)
}

fn points(length: Int) -> Text { (F64(length) * points_per_unit).to_fixed(2) }

fn page_object(page: Page, contents: Int) -> Text {
  paper = page.raised.paper
  "<< /Type /Page /Parent 2 0 R /MediaBox [0 0 {points(paper.right)} {points(paper.bottom)}] "
    + "/Resources << /Font << /F1 3 0 R >> >> /Contents {contents} 0 R >>"
}

fn commands(page: Page) -> Text {
  // This switches to the sheet's units, with y running down, and gives lines round ends.
  scale = points_per_unit.to_fixed(7)
  var text = "{scale} 0 0 -{scale} 0 {points(page.raised.paper.bottom)} cm 1 J\n"
  for width, strokes in page.inks() {
    text.add("{width} w\n")
    for stroke in strokes {
      text.add("{stroke.from.x} {stroke.from.y} m {pages.written_end(stroke)} l S\n")
    }
  }

  text.add("0.15 0.39 0.79 rg BT /F1 {caption_size} Tf\n")
  for caption in page.captions {
    text.add("1 0 0 -1 {caption.at.x} {caption.at.y} Tm <{latin_hex(caption.text)}> Tj\n")
  }

  text + "ET"
}

// A PDF's built-in font has only Western letters, so any other becomes a question mark.
fn latin_hex(text: Str) -> Text {
  var hex = ""
  for character in text.replace("’", "'").chars {
    hex.add(Int(if character is ' '..='~' | '¡'..='ÿ' { character } else { '?' }).hex(2))
  }

  hex
}

// A PDF ends with a table of where each object starts.
fn with_index(objects: [Text]) -> Text {
  var file = "%PDF-1.6\n", offsets = "0000000000 65535 f \n"
  for index, object in objects {
    offsets.add("{file.size.zero_pad(10)} 00000 n \n")
    file.add("{index + 1} 0 obj\n{object}\nendobj\n")
  }

  count = objects.size + 1
  trailer = "trailer\n<< /Size {count} /Root 1 0 R >>\nstartxref\n{file.size}\n%%EOF\n"
  "{file}xref\n0 {count}\n{offsets}{trailer}"
}
