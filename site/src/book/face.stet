// One page of the finished book, as it will be printed.
import ../images/my_images
import ../rules/document { Document }
import ../rules/layout { Slot }
import ../rules/pages { Page }
import ./artwork { ComicPage, Cover, Panorama }

pub fn slot_name(slot: Slot) -> Text {
  if slot.number() is some(number) { "page {number}" } else { "blank" }
}

pub view Face(slot: Slot, document: Document) {
  match slot {
    :page(page) => <PageFace page={page} document={document}/>
    :blank(_) => <span class="face blank"><span class="folio">"blank"</span></span>
    :filler => <span class="face blank filler"><span class="folio">"filler"</span></span>
  }
}

pub view PageFace(page: Page, document: Document) {
  <span class="face" class.mono={not page.is_color}>
    if my_images.image_of(document.identity(), page.number) is some(image) {
      <OwnImage image={image} key={image.id}/>
    } else if page.half is some(half) {
      is_left = (half == :first) == (document.spine == :left)
      first = if half == :first { page.number } else { page.number - 1 }
      <svg class="art" viewBox="{if is_left { 0 } else { 100 }} 0 100 141" aria-hidden="true">
        <Panorama index={first / 2 + 1}/>
      </svg>
    } else if page.number == 1 {
      <svg class="art" viewBox="0 0 100 141" aria-hidden="true"><Cover/></svg>
      <span class="title" aria-hidden="true">{document.title()}</span>
    } else {
      <svg class="art" viewBox="0 0 100 141" aria-hidden="true">
        <ComicPage number={page.number}/>
      </svg>
    }
    <span class="folio">{page.number}</span>
  </span>
}

// Without its name, a page whose image hasn't opened would look like a blank.
view OwnImage(image: my_images.Image) {
  var has_failed = false

  match image.preview {
    :coming => <span class="title">"Opening {image.name}"</span>
    :still(file) if not @has_failed => <img
      class="art"
      file={file}
      title={image.name}
      alt=""
      draggable="false"
      on.error={@has_failed = true}
    />
    else => <span class="title">"Can't show {image.name}"</span>
  }
}
