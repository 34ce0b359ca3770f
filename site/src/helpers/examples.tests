// Documents for tests to start from, and a short way to write a book.
import ../rules/document { Change, Document, Identity }
import ../rules/layout { Slot }
import ../rules/pages { BlankCount, PageNumber, Pages }
import ../rules/sample { sample_setup }

// A B4 booklet with its spine on the right, after these changes.
pub fn booklet(page_count: PageNumber, changes: [Change] = []) -> Document {
  var document = Document { id: 1, pages: Pages(page_count) }
  for change in changes { document.apply(change) }

  document
}

pub fn sample_zine() -> Document { Document(Identity { id: 1, stamp: "" }, sample_setup) }

// The sample, with the blank that joins its whale.
pub fn mended_sample() -> Document { sample_zine().after(:set_blanks_before(5, 1)) }

// Five pages on flat two-sided A4, with page 2 left out, and a blank before page 4, which is in
// color.
pub fn handout() -> Document {
  booklet(5, [
    :set_folding(:two_sided), :set_paper(:a4), :set_selected(2, false), :set_blanks_before(4, 1),
    :set_color(4, true),
  ])
}

// Three pages on flat two-sided A4, with page 3 in color, and 30 copies. Its last side is blank.
pub fn class_notes() -> Document {
  booklet(3, [:set_folding(:two_sided), :set_paper(:a4), :set_color(3, true), :set_copies(30)])
}

// Ten copies of two color pages, which are the front and the back. Its inside is blank.
pub fn card() -> Document {
  booklet(2, [:set_all_color(true), :set_back_cover(true), :set_copies(10)])
}

pub fn skipping(document: Document) -> Document { document.after(:set_skipping(true)) }

pub data Marks { is_left_out: Bool, is_color: Bool, blanks: BlankCount }
pub type FileMarks = List<Marks> where 1 <= it.size <= 9

// A booklet that has a page for each of these.
pub fn marked_booklet(file: FileMarks) -> Document {
  var document = booklet(file.size)
  for i, marks in file {
    document.apply(:set_selected(i + 1, not marks.is_left_out))
    document.apply(:set_color(i + 1, marks.is_color))
    document.apply(:set_blanks_before(i + 1, marks.blanks))
  }

  document
}

// Writes a placed blank as "_" and a filler as ".".
pub fn sketch(slots: [Slot]) -> Text {
  marks: List<Text> = slots.map(slot => match slot {
    :page(page) => "{page.number}"
    :blank(_) => "_"
    :filler => "."
  })

  marks.join(" ")
}
