// The customer's own images of their pages. They last until a reload.
import locale
import page { uuid }
import ../rules/document { Identity }
import ../rules/naming { beginnings_first, name_of }
import ./previews { Preview, preview_of }

pub const content_types: List<Text> = ["image/png", "image/jpeg", "image/webp", "image/gif"]

// A file that's chosen again gets a new id, since it may have been changed. The file is only
// for printing, and the screen has its preview.
pub data Image { id: Text, name: Text, file: File, preview: Preview = :coming }

// Each document's images, with page 1 first.
var images = Map<Identity, List<Image>>()

pub fn images_of(owner: Identity) -> List<Image> { @images.get(owner) else [] }

pub fn image_of(owner: Identity, page: Int) -> Image? {
  pages = try @images.get(owner)
  pages.get(page - 1)
}

pub fn is_image(file: File) -> Bool { content_types.has(Files.content_type(file)) }

// Returns the images among these files in the order of their names, where "p2" is before "p10". An
// ending such as ".png" only settles a tie.
pub fn in_page_order(files: [File]) -> List<Image> {
  chosen = files.filter(is_image).map(file => Image { id: uuid(), name: Files.name(file), file })
  var names = List.filled_by(chosen.size, place => name_of(chosen[place].name, place))
  locale.sort_by(edit names, name => name.ending)
  locale.sort_by(edit names, name => name.stem)
  beginnings_first(names).map(name => chosen[name.place])
}

pub fn show(owner: Identity, pages: List<Image>) {
  @images[owner] = pages
  make_previews(owner)
}

// They're made one at a time, since a large image takes tens of megabytes while it's open.
action make_previews(owner: Identity) {
  overlap if running

  for i, image in images_of(owner) {
    preview = await preview_of(image.file)

    // Other images may have been chosen meanwhile.
    if image_of(owner, i + 1)?.id != image.id { return }
    @images[owner][i].preview = preview
  }
}
