// Puts a document's pages and blanks in the order that a reader meets them.
import ./document { Document }
import ./pages { Page, PageNumber }

// One page of the finished book. The customer placed a `blank`, and a `filler` is a blank that's
// there only to fill up the sheets.
pub type Slot = page(Page) | blank(before: PageNumber) | filler

pub fn Slot.number(self) -> Int? {
  if self is :page(page) { page.number } else { none }
}

pub spec fn pages_in(slots: [Slot]) -> [Page] {
  slots.flat_map(slot => if slot is :page(page) { [page] } else { [] })
}

pub fn lay_out(document: Document) -> List<Slot> {
  claim pages_in(result) == document.pages.selected()
  claim result.size % document.folding.pages_per_sheet == 0
  claim if document.folding == :booklet { result.size % 4 == 0 }

  // Nobody pays for a whole sheet of blanks that they didn't ask for.
  claim result.count(slot => slot == :filler) < document.folding.pages_per_sheet

  selected = document.pages.selected()
  var slots = List<Slot>()
  for at, page in selected {
    invariant pages_in(slots) == selected[..at]
    invariant slots.count(slot => slot == :filler) == 0

    // A blank can't help loose one-sided sheets, so it would only waste one.
    if document.folding != :one_sided { slots.grow_by(page.blanks_before, :blank(page.number)) }
    slots.push(:page(page))
  }

  filler_at = if document.has_back_cover and selected.size > 1 {
    slots.size - 1
  } else {
    slots.size
  }

  fillers = List.filled((-slots.size).floor_mod(document.folding.pages_per_sheet), Slot.filler)
  slots[..filler_at] + fillers + slots[filler_at..]
}
