// Saves a document's print file, once its images have been checked.
import icons { Icon }
import widgets/dialog
import widgets/toasts
import ../editor
import ../paper/artwork
import ../rules/document { Document }
import ../rules/listing
import ../rules/pages { PageNumber }
import ../rules/placing { Area, is_blurry, least_dpi, page_area }
import ../rules/plan { plan_of }
import ./darkroom

action save(document: Document) {
  skip if running

  // The order and its images may change during any wait, so nothing below looks at them again.
  plan = plan_of(document)
  files = artwork.images_of(document.id).map(image => image.file)
  if not await check_images(document, files, page_area(plan)) { return }

  file = await darkroom.make_file(plan, files, "{document.title()}.pdf") catch failure {
    match failure {
      :unreadable(page) => await refuse(document.id, [page])
      :out_of_memory => toasts.show(
        "This device ran out of room for the print file, so nothing was saved.",
        kind: :error,
      )
    }

    return
  }

  Files.download(file)
}

// Returns whether to go on and save.
fn check_images(document: Document, files: [File], area: Area) -> Bool {
  var missing = List<PageNumber>(), blurry = List<PageNumber>()
  for page in document.pages.selected() {
    file = files.get(page.number - 1)
    if file is some(chosen) and await darkroom.measure(chosen) is some(pixels) {
      if is_blurry(pixels, area) { blurry.push(page.number) }
    } else {
      missing.push(page.number)
    }
  }

  if not missing.is_empty() {
    await refuse(document.id, missing)
    return false
  }

  blurry.is_empty()
    or await dialog.confirm(
      "Save anyway?",
      detail: "At this size, {named(blurry)} would print at under {least_dpi} dpi, which is likely to be blurry.",
      accept: "Save anyway",
      decline: "Don't save",
    )
}

fn refuse(document_id: Int, missing: [PageNumber]) {
  if await dialog.confirm(
    "The print file wasn't saved",
    detail: "There's no image that opens for {named(missing)}. Choose your images, or leave out what you don't need.",
    accept: "Go to Pages",
    decline: "Close",
  ) {
    editor.open(document_id, :pages)
  }
}

fn named(numbers: [PageNumber]) -> Text {
  "{if numbers.size == 1 { "page" } else { "pages" }} {listing.write(numbers)}"
}

pub view SaveButton(document: Document) {
  <div class="saving">
    <button disabled={document.pages.selected().is_empty()} on.click={save(document)}>
      <Icon name={icons.download}/>"Save the print file"
    </button>
  </div>
}
