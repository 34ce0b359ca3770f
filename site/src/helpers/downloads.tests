// Saves a print file from the page, and says what is on its sides.
import test_tabs { BrowserTab, css, wait }
import ./bitmaps { row_of }
import ./printouts { Print, Printout, read_pdf }

pub const is_saved = "Print file saved"
pub const has_changed = "Changed since you saved the print file"

// What the order's documents say of their print files.
pub fn status(tab: BrowserTab) -> Text { tab.texts(css(".saving .notice")).join(" and ") }

pub fn save(tab: BrowserTab) {
  tab.click("Save the print file")
  wait(1s)
}

pub fn last_file(tab: BrowserTab) -> List<Printout> {
  read_pdf((tab.downloads().last() else panic("nothing was downloaded")).body)
}

// Which page's scan this is, going by its color.
pub fn page_in(print: Print) -> Int {
  pixel = row_of(print, 0)[0]
  pixel[pixel.size / 2] / 20
}

// Writes each side as its pages from left to right, with "_" for white, as in "1 10" or "_ 2". It
// goes by where the images are and what they show.
pub fn sides_of(file: [Printout]) -> List<Text> {
  file.map(side => {
    if side.width < side.height { return name_of(side.prints) }
    fold = side.width / 2.0
    left = side.prints.filter(print => print.edges[1] < fold + 0.001)
    right = side.prints.filter(print => print.edges[0] > fold - 0.001)
    "{name_of(left)} {name_of(right)}"
  })
}

fn name_of(prints: [Print]) -> Text {
  if prints.is_empty() { "_" } else { prints.map(print => "{page_in(print)}").join(" and ") }
}

// Where a page's image runs across its side and then down it, in millimeters.
pub fn reach_of(file: [Printout], page: Int) -> Text {
  prints = file.flat_map(side => side.prints).filter(print => page_in(print) == page)
  prints.map(print => print.reach()).join(" and ")
}
