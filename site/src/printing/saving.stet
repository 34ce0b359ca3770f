// Saves a document's print file, once its images have been checked.
import icons { Icon }
import widgets/dialog
import widgets/toasts
import ../editor
import ../images/my_images
import ../rules/document { Document, Identity }
import ../rules/listing
import ../rules/pages { PageNumber }
import ../rules/placing { Area, is_blurry, least_dpi, page_area }
import ../rules/plan { Plan, plan_of }
import ./darkroom

type Progress = checking(page: Int) | making(done: Int, sides: Int)

// The selected pages that have no image that opens, and those whose image is too coarse.
data Faults { missing: List<PageNumber> = [], blurry: List<PageNumber> = [] }

// All that decides what's in a print file: its plan, and the id of each selected page's image.
data Edition { plan: Plan, image_ids: List<Text?> }

// What was last saved of each document. Like the images, this lasts until a reload.
var saved = Map<Identity, Edition>()

// It's none while a question is open, so that there's one dialog at a time.
var progress: Progress? = none

fn edition_of(document: Document) -> Edition {
  image_ids =
    document.pages.selected().map(page => my_images.image_of(document.identity(), page.number)?.id)
  Edition { plan: plan_of(document), image_ids }
}

action save(document: Document) {
  skip if running

  // The order and its images may change during any wait, so nothing below looks at them again.
  edition = edition_of(document)
  files = my_images.images_of(document.identity()).map(image => image.file)

  faults = await check_images(document, files, page_area(edition.plan))
  if not faults.missing.is_empty() {
    await refuse(document.identity(), faults.missing)
    return
  }

  if not faults.blurry.is_empty() and not await is_blur_accepted(faults.blurry) { return }

  file = await make_file(edition.plan, files, "{document.title()}.pdf") catch failure {
    match failure {
      :unreadable(page) => await refuse(document.identity(), [page])
      :out_of_memory => toasts.show(
        "This device ran out of room for the print file, so nothing was saved.",
        kind: :error,
      )
    }

    return
  }

  Files.download(file)
  @saved[document.identity()] = edition
}

fn check_images(document: Document, files: [File], area: Area) -> Faults {
  on_exit(() => @progress = none)
  var faults = Faults {}
  for page in document.pages.selected() {
    @progress = :checking(page.number)
    if files.get(page.number - 1) is some(file) and await darkroom.measure(file) is some(pixels) {
      if is_blurry(pixels, area) { faults.blurry.push(page.number) }
    } else {
      faults.missing.push(page.number)
    }
  }

  faults
}

fn make_file(plan: Plan, files: [File], name: Str) -> File {
  on_exit(() => @progress = none)
  @progress = :making(0, plan.sides.size)
  await darkroom.make_file(plan, files, name, done => @progress = :making(done, plan.sides.size))
}

fn is_blur_accepted(blurry: [PageNumber]) -> Bool {
  await dialog.confirm(
    "Save anyway?",
    detail: "At this size, {named(blurry)} would print at under {least_dpi} dpi, which is likely to be blurry.",
    accept: "Save anyway",
    decline: "Don't save",
  )
}

fn refuse(identity: Identity, missing: [PageNumber]) {
  if await dialog.confirm(
    "The print file wasn't saved",
    detail: "There's no image that opens for {named(missing)}. Choose your images, or leave out what you don't need.",
    accept: "Go to Pages",
    decline: "Close",
  ) {
    editor.open(identity, :pages)
  }
}

fn named(numbers: [PageNumber]) -> Text {
  "{if numbers.size == 1 { "page" } else { "pages" }} {listing.write(numbers)}"
}

pub view SaveButton(document: Document) {
  <div class="saving">
    <button disabled={document.pages.selected().is_empty()} on.click={save(document)}>
      <Icon name={icons.download}/>"Save the print file"
    </button>
    <div role="status">
      if @saved.get(document.identity()) is some(edition) {
        if edition == edition_of(document) {
          <div class="notice good"><Icon name={icons.check}/><p>"Print file saved"</p></div>
        } else {
          <div class="notice bad">
            <Icon name={icons.triangle_alert}/><p>"Changed since you saved the print file"</p>
          </div>
        }
      }
    </div>
  </div>
}

pub view SavingDialog() {
  if @progress is some(progress) {
    <dialog.AlertDialog class="working" aria-label="Saving the print file" on.close={save.stop()}>
      <h2>"Saving the print file"</h2>
      match progress {
        :checking(page) => <label>"Checking page {page}" <progress></progress></label>
        :making(done, sides) => <label>
          "{done} of {sides.with_noun("side", "sides")} done"
          <progress max={sides} value={done}></progress>
        </label>
      }
      <button type="button" on.click={save.stop()}>"Cancel"</button>
    </dialog.AlertDialog>
  }
}
