// Saves a print file from the page, and says what is on its sides.
import test_tabs { BrowserTab, css, wait }
import ../rules/document { Document }
import ./bitmaps { Color, png, row_of }
import ./printouts { Print, Printout, read_pdf }
import ./visits { open_stored }

// Page n's image is a brown whose green, and whose gray, are n twenties and less than one more.
pub fn scan(page: Int, width: Int = 1820, height: Int = 2570) -> List<u8> {
  png(width, height, [
    Color { red: u8(20 * page + 40), green: u8(20 * page), blue: u8(20 * page - 20) },
  ])
}

pub fn scans(count: Int, width: Int = 1820, height: Int = 2570) -> List<List<u8>> {
  List.filled_by(count, i => scan(i + 1, width, height))
}

// Chooses these as p1.png, p2.png and so on, at the Pages step, and goes to the order.
pub fn choose_images(tab: BrowserTab, images: [List<u8>]) {
  names = List.filled_by(images.size, i => "p{i + 1}.png")
  for i, image in images { tab.add_file(names[i], "image/png", image) }
  tab.drop_files(css(".images"), names)
  if tab.is_visible(css("dialog")) { tab.press("escape") }
  tab.click(css(".basket"))
}

pub fn order_with(document: Document, images: [List<u8>]) -> BrowserTab {
  tab = open_stored(document)
  tab.visit("/?document=1&step=pages")
  choose_images(tab, images)
  tab
}

pub fn save(tab: BrowserTab) {
  tab.click("Save the print file")
  wait(1s)
}

pub fn last_file(tab: BrowserTab) -> List<Printout> {
  read_pdf((tab.downloads().last() else panic("nothing was downloaded")).body)
}

pub fn page_in(print: Print) -> Int {
  pixel = row_of(print, 0)[0]
  pixel[pixel.size / 2] / 20
}

// Writes each side as the ticket does, by where its images are and what they show.
pub fn sides_of(file: [Printout]) -> List<Text> {
  file.map(side => {
    if side.width < side.height { return name_of(side.prints) }
    fold = side.width / 2.0
    left = side.prints.filter(print => print.edges[1] < fold + 0.001)
    right = side.prints.filter(print => print.edges[0] > fold - 0.001)
    "{name_of(left)} {name_of(right)}"
  })
}

fn name_of(prints: [Print]) -> Text {
  if prints.is_empty() { "_" } else { prints.map(print => "{page_in(print)}").join(" and ") }
}

// Where a page's image runs across its side and then down it, in millimeters.
pub fn reach_of(file: [Printout], page: Int) -> Text {
  prints = file.flat_map(side => side.prints).filter(print => page_in(print) == page)
  prints.map(print => print.reach()).join(" and ")
}
