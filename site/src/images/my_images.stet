// The customer's own images of their pages. They last until a reload.
import page { uuid }
import ../rules/document { Identity }
import ./previews { Preview, preview_of }

pub const content_types: List<Text> = ["image/png", "image/jpeg", "image/webp", "image/gif"]

// A file that's chosen again gets a new id, since it may have been changed. The file is only
// for printing, and the screen has its preview.
pub data Image { id: Text, name: Text, file: File, preview: Preview = :coming }

// Each document's images, with page 1 first.
var images = Map<Identity, List<Image>>()

pub fn images_of(owner: Identity) -> List<Image> { @images.get(owner) else [] }

pub fn image_of(owner: Identity, page: Int) -> Image? {
  pages = try @images.get(owner)
  pages.get(page - 1)
}

pub fn is_image(file: File) -> Bool { content_types.has(Files.content_type(file)) }

// Gives a document these images in place of any that it had. The first goes on page 1.
pub fn choose(owner: Identity, files: [File]) {
  @images[owner] = files.map(file => Image { id: uuid(), name: Files.name(file), file })
  make_previews(owner)
}

pub fn remove(owner: Identity) { _ = @images.swap_remove(owner) }

// They're made one at a time, since a large image takes tens of megabytes while it's open.
action make_previews(owner: Identity) {
  overlap if running

  for i, image in images_of(owner) {
    preview = await preview_of(image.file)

    // Other images may have been chosen meanwhile, or these removed.
    if image_of(owner, i + 1)?.id != image.id { return }
    @images[owner][i].preview = preview
  }
}
