// Writes a page as SVG, with its true size in millimetres.
import markup
import ../geometry/grid { mm }
import ../layout/pages { Page, caption_size }
import ../rules/sheet { Stroke }

pub fn path_data(strokes: [Stroke]) -> Text {
  strokes.map(it => "M{it.from.x} {it.from.y}L{pages.written_end(it)}").join("")
}

pub fn document(page: Page) -> Text {
  var paths = List<Html>(), captions = List<Html>()
  for width, strokes in page.inks() {
    paths.push("<path stroke-width='{width}' d='{path_data(strokes)}'/>")
  }

  for caption in page.captions {
    captions.push("<text x='{caption.at.x}' y='{caption.at.y}'>{caption.text}</text>")
  }

  (across, down) = (page.raised.paper.width(), page.raised.paper.height())
  image: Html = """
    <svg xmlns='http://www.w3.org/2000/svg' viewBox='0 0 {across} {down}'
      width='{across / mm}.{across % mm}mm' height='{down / mm}.{down % mm}mm'>
    <g fill='none' stroke='black' stroke-linecap='round'>{paths}</g>
    <g fill='#2563c9' font-family='Helvetica, Arial, sans-serif' font-size='{caption_size}'>{captions}</g>
    </svg>
    """
  image.xml()
}
