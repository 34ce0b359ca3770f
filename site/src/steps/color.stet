// The step that says which pages are in color.
import ../book/face { PageFace }
import ../rules/document { Change, Document }
import ../rules/price { bill, free_to_color }
import ../words { yen }

pub view ColorStep(document: Document, on.change: Change) {
  live cost = bill(document)
  live free = free_to_color(document)

  <p class="lead">
    "Tap a page to switch it. One side of a sheet costs {yen(document.paper.color_yen)} if it has any color page on it, and {yen(document.paper.mono_yen)} if it has none."
  </p>
  <div class="row">
    <button on.click={on.change(:set_all_color(true))}>"All in color"</button>
    <button on.click={on.change(:set_all_color(false))}>"All in black and white"</button>
    <p class="tally" role="status">
      "Each copy has {@cost.color_sides.with_noun("side", "sides")} in color and {@cost.mono_sides} in black and white."
    </p>
  </div>
  <div class="tiles spine-{document.spine.name}">
    for page in document.pages.selected() {
      <button
        class="plain tile"
        aria-label="Page {page.number} in color"
        aria-pressed={page.is_color}
        on.click={on.change(:set_color(page.number, not page.is_color))}
      >
        <PageFace page={page} document={document}/>
        if page.is_color {
          <span class="tag color">"Color"</span>
        } else if @free.has(page.number) {
          <span class="tag free">"Color is free"</span>
        } else {
          <span class="tag">"B&W"</span>
        }
      </button>
    }
  </div>
}
