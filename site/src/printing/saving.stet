// Takes the print file from the press of its button to its download.
import widgets/toasts
import ../images/my_images
import ../rules/document { Document }
import ../rules/placing { page_area }
import ./darkroom
import ./editions { edition_of }
import ./faults { find_faults }
import ./questions { is_blur_accepted, refuse }

pub type Progress = checking(page: Int) | making(done: Int, sides: Int)

// It's none while a question is open, so that there's one dialog at a time.
pub var progress: Progress? = none

pub action save(document: Document) {
  skip if running

  on_exit(() => @progress = none)

  // The order and its images may change during any wait, so nothing below looks at them again.
  (identity, edition) = (document.identity(), edition_of(document))
  files = my_images.images_of(identity).map(image => image.file)

  found =
    await find_faults(document, files, page_area(edition.plan), page => @progress = :checking(page))
  @progress = none
  if not found.missing.is_empty() {
    await refuse(identity, found.missing)
    return
  }

  if not found.blurry.is_empty() and not await is_blur_accepted(found.blurry) { return }

  (name, sides) = ("{document.title()}.pdf", edition.plan.sides.size)
  @progress = :making(0, sides)
  file = await darkroom.make_file(
    edition.plan,
    files,
    name,
    done => @progress = :making(done, sides),
  ) catch failure {
    @progress = none
    match failure {
      :unreadable(page) => await refuse(identity, [page])
      :out_of_memory => toasts.show(
        "This device ran out of room for the print file, so nothing was saved.",
        kind: :error,
      )
    }

    return
  }

  Files.download(file)
  editions.remember(identity, edition)
}
