// Lets the customer see their own pages in place of the made-up ones.
import icons { Icon }
import uploads
import widgets/dialog
import widgets/toasts
import ../images/my_images
import ../images/sorting
import ../order
import ../rules/document { Identity }
import ../rules/pages { PageNumber, max_pages }

// A folder may have hundreds of other files.
const names_shown = 5

// One of these may have been a page, and then all that follow it have moved up.
fn warn_of(left_out: [Text]) {
  if left_out.is_empty() { return }
  files = left_out.size.with_noun("file that isn't", "files that aren't")
  names = left_out.first_items(names_shown).join(", ")
  rest = if left_out.size > names_shown { " and others" } else { "" }
  toasts.show(
    "Left out {files} PNG, JPEG, WebP or GIF: {names}{rest}.",
    kind: :warning,
    duration: 15s,
  )
}

// Gives the file a page for each image, and asks what to do with any pages that are over.
fn fit_file(owner: Identity, image_count: PageNumber) {
  // This also takes in any save that this tab has missed, so the length below is the true one.
  order.change(owner, :lengthen(image_count))
  document = order.documents.first_where(it => it.identity() == owner) else return
  page_count = document.pages.count()
  if page_count == image_count { return }

  if await dialog.confirm(
    "Shorten the file?",
    detail: "You chose {image_count.with_noun("image", "images")}, and the file has {page_count} pages. Shortening it drops the pages after page {image_count}, and their marks.",
    accept: "Shorten to {image_count.with_noun("page", "pages")}",
    decline: "Keep {page_count} pages",
    is_destructive: true,
  ) {
    order.change(owner, :resize(image_count))
  }
}

pub view ImagePicker(owner: Identity) {
  action use(files: List<File>) {
    skip if running

    images = sorting.by_name(files.filter(my_images.is_image))
    count = PageNumber.of(images.size) else {
      toasts.show(
        "Choose from 1 to {max_pages} images, one for each page, as PNG, JPEG, WebP or GIF.",
        kind: :warning,
      )
      return
    }

    await fit_file(owner, count)
    my_images.choose(owner, images)
    toasts.show(
      "Showing {count.with_noun("image", "images")} in the order of their names. They stay on this device, until you reload."
    )

    warn_of(files.filter(file => not my_images.is_image(file)).map(file => Files.name(file)))
  }

  <uploads.DropZone class="images" on.files={use(value)}>
    if my_images.image_of(owner, 1) is none {
      <uploads.FileButton accept={my_images.content_types.join(",")} on.files={use(value)}>
        <Icon name={icons.images}/>"Use my images"
      </uploads.FileButton>
    } else {
      <button on.click={my_images.remove(owner)}>
        <Icon name={icons.image_off}/>"Remove my images"
      </button>
    }
  </uploads.DropZone>
}
