// The step that says how long the file is, and which of its pages to print.
import icons { Icon }
import ../book/face { PageFace }
import ../images/my_images
import ../rules/document { Change, Document }
import ../rules/listing
import ../rules/pages { max_pages }
import ../stepper { Stepper }
import ./image_picker { ImagePicker }
import ./range_pad { RangePad }

pub view PagesStep(document: Document, on.change: Change) {
  var is_entering_range = false
  live selected = document.pages.selected().map(page => page.number)

  <div class="panel fields">
    <label class="name">
      "Title"
      <input
        maxlength="60"
        placeholder="Untitled"
        value={document.name}
        on.input={on.change(:rename(value))}
      />
    </label>
    <div class="field">
      <span aria-hidden="true">"Pages in the file"</span>
      <Stepper
        label="Pages in the file"
        count={document.pages.count()}
        most={max_pages}
        on.set={on.change(:resize(value))}
      />
    </div>
    <button on.click={@is_entering_range = true}>
      <Icon name={icons.calculator}/>"Enter a range"
    </button>
    <ImagePicker owner={document.identity()}/>
  </div>
  if @is_entering_range {
    <RangePad
      current={listing.write(@selected)}
      page_count={document.pages.count()}
      on.accept={
        on.change(:select_only(value))
        @is_entering_range = false
      }
      on.close={@is_entering_range = false}
    />
  }
  <p class="lead">
    if @selected.is_empty() {
      "No pages are selected. Tap the ones to print."
    } else {
      "Printing {@selected.size} of {document.pages.count()}: {listing.write(@selected)}. Tap a page to leave it out or bring it back."
    }
  </p>
  <div class="tiles spine-{document.spine.name}">
    for page in document.pages.all {
      <button
        class="plain tile"
        class.left-out={not page.is_selected}
        aria-label="Print page {page.number}"
        aria-pressed={page.is_selected}
        on.click={on.change(:set_selected(page.number, not page.is_selected))}
      >
        <PageFace page={page} document={document}/>
        if my_images.image_of(document.identity(), page.number) is some(image) {
          <span class="file-name">{image.name}</span>
        }
        if page.is_selected { <span class="tick"><Icon name={icons.check}/></span> }
      </button>
    }
  </div>
}
