import ../formats/svg_writer
import ../layout/pages { Page, caption_size }

// A page as it will print. The children are drawn over it, in the same units.
pub view Paper(page: Page, label: Str, children: view()) {
  paper = page.raised.paper

  <svg class="paper" viewBox="0 0 {paper.right} {paper.bottom}" role="img" aria-label={label}>
    <g class="ink">
      for width, strokes in page.inks() {
        <path stroke-width={width} d={svg_writer.path_data(strokes)}/>
      }
    </g>
    for index, caption in page.captions key index {
      <text class="caption" x={caption.at.x} y={caption.at.y} font-size={caption_size}>
        {caption.text}
      </text>
    }
    children()
  </svg>
}
