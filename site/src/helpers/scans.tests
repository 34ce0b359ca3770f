// Images of pages, and how a test gives them to the Pages step.
import test_tabs { BrowserTab, css }
import ../rules/document { Document }
import ./bitmaps { Color, png }
import ./visits { open_order }

// Page n's image is a brown whose green, and whose gray, are n twenties and less than one more.
pub fn scan(page: Int, width: Int = 1820, height: Int = 2570) -> List<u8> {
  png(width, height, [
    Color { red: u8(20 * page + 40), green: u8(20 * page), blue: u8(20 * page - 20) },
  ])
}

pub fn scans(count: Int, width: Int = 1820, height: Int = 2570) -> List<List<u8>> {
  List.filled_by(count, i => scan(i + 1, width, height))
}

// This is quick to open, and just wide enough not to be blurry in a B4 booklet.
const strip = scan(1, 1100, 10)

pub fn strips(count: Int) -> List<List<u8>> { List.filled(count, strip) }

// It's stored as 48 × 32 with a black corner at its top left, and marked as turned to the right.
pub const turned_photo: [u8] = embed "turned.jpg"

// A file on the customer's disk.
pub data Upload { name: Text, kind: Text = "image/png", bytes: List<u8> = strip }

pub fn named(names: [Text]) -> List<Upload> { names.map(name => Upload { name }) }

// Names these p1.png, p2.png and so on.
pub fn numbered(images: [List<u8>], prefix: Str = "p") -> List<Upload> {
  List.filled_by(images.size, i => Upload { name: "{prefix}{i + 1}.png", bytes: images[i] })
}

pub fn drop_files(tab: BrowserTab, files: [Upload]) {
  for file in files { tab.add_file(file.name, file.kind, file.bytes) }
  tab.drop_files(css(".images"), files.map(file => file.name))
}

// Drops the images, keeps the file's length if it's asked about, and goes to the order.
pub fn drop_and_order(tab: BrowserTab, images: [List<u8>]) {
  drop_files(tab, numbered(images))
  if tab.is_visible(css("dialog")) { tab.press("escape") }
  tab.click(css(".basket"))
}

pub fn order_with(document: Document, images: [List<u8>]) -> BrowserTab {
  tab = open_order([document], "/?document=1&step=pages")
  drop_and_order(tab, images)
  tab
}

// The names that the Pages step shows under its pages.
pub fn image_names(tab: BrowserTab) -> List<Text> { tab.texts(css(".file-name")) }
