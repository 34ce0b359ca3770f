// What the customer is asked when their images aren't fit to print.
import widgets/dialog
import ../editor
import ../rules/document { Identity }
import ../rules/listing
import ../rules/pages { PageNumber }
import ../rules/placing { least_dpi }

pub fn is_blur_accepted(blurry: [PageNumber]) -> Bool {
  await dialog.confirm(
    "Save anyway?",
    detail: "At this size, {named(blurry)} would print at under {least_dpi} dpi, which is likely to be blurry.",
    accept: "Save anyway",
    decline: "Don't save",
  )
}

pub fn refuse(identity: Identity, missing: [PageNumber]) {
  if await dialog.confirm(
    "The print file wasn't saved",
    detail: "There's no image that opens for {named(missing)}. Choose your images, or leave out what you don't need.",
    accept: "Go to Pages",
    decline: "Close",
  ) {
    editor.open(identity, :pages)
  }
}

fn named(numbers: [PageNumber]) -> Text {
  "{if numbers.size == 1 { "page" } else { "pages" }} {listing.write(numbers)}"
}
