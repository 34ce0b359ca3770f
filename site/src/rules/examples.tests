// Helpers for the tests of the rules.
import ./document { Change, Document }
import ./layout { Slot }
import ./pages { PageNumber, Pages }

// A B4 booklet with its spine on the right, after these changes.
pub fn booklet(page_count: PageNumber, changes: [Change] = []) -> Document {
  var document = Document { id: 1, pages: Pages(page_count) }
  for change in changes { document.apply(change) }

  document
}

// Writes a placed blank as "_" and a filler as ".".
pub fn sketch(slots: [Slot]) -> Text {
  marks: List<Text> = slots.map(slot => match slot {
    :page(page) => "{page.number}"
    :blank(_) => "_"
    :filler => "."
  })

  marks.join(" ")
}
