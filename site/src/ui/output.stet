// The ways that a diagram leaves the page: to the printer, or as a file.
import browser
import icons { Icon }
import json
import widgets/dialog
import widgets/menus
import ../formats/pdf_writer
import ../formats/svg_writer
import ../layout/pages { Page }
import ./editor
import ./paper { Paper }

live file_name = if editor.current.title.is_blank() {
  "Diagram"
} else {
  Text(editor.current.title.trim())
}

// Swell paper is dear, so a sheet that has warnings isn't printed without asking.
action print_pages() {
  skip if running

  count = editor.problems.size
  if count > 0 {
    question = "Print with {count.with_noun("warning", "warnings")}?"
    detail = "Some of this diagram may be hard to read by touch."
    if not await dialog.confirm(question, detail: detail, accept: "Print anyway") { return }

    // An open dialog would be printed in place of the page.
    await next_draw()
  }

  Window.print()
}

fn download_pdf() {
  Files.download(File([pdf_writer.document(editor.layout.pages())], "{@file_name}.pdf"))
}

fn download_svg(sheet: Page, name: Str) {
  Files.download(File([svg_writer.document(sheet)], "{name}.svg"))
}

fn download_working_copy() {
  Files.download(File([json.encode(editor.current)], "{@file_name}.json"))
}

pub view OutputButtons() {
  <menus.Menu>
    view label() { <Icon name={icons.download}/>"Download" }
    if not editor.is_blank {
      <menus.MenuItem on.click={download_pdf()}>"PDF of the diagram and legend"</menus.MenuItem>
      <menus.MenuItem on.click={download_svg(editor.layout.diagram, @file_name)}>
        "SVG of the diagram"
      </menus.MenuItem>
    }
    for index, sheet in editor.layout.legend key index {
      <menus.MenuItem on.click={download_svg(sheet, "{@file_name} legend {index + 1}")}>
        "SVG of legend page {index + 1}"
      </menus.MenuItem>
    }
    <menus.MenuItem on.click={download_working_copy()}>
      "Working copy, to open later"
    </menus.MenuItem>
  </menus.Menu>
  <button class="primary" disabled={editor.is_blank} on.click={print_pages()}>
    <Icon name={icons.printer}/>"Print"
  </button>
}

// This is hidden on the screen, and is all that shows on paper.
pub view Printout() {
  <div
    class="printout on-{editor.current.paper.name}"
    class.landscape={editor.current.is_landscape}
  >
    for index, sheet in editor.layout.pages() key index {
      size = sheet.raised.paper
      <div
        class="leaf"
        style.width="{F64(size.right) / 10.0}mm"
        style.height="{F64(size.bottom) / 10.0 - 1.0}mm"
      >
        <Paper page={sheet} label="Printed page {index + 1}"/>
      </div>
    }
  </div>
}
