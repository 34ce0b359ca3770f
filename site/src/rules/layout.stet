// Puts a document's pages and blanks in the order that a reader meets them.
import ./document { Document }
import ./pages { Page, PageNumber }
import ./paper { Folding }

// One page of the finished book. The customer placed a `blank`, and a `filler` is a blank that's
// there only to fill up the sheets.
pub type Slot = page(Page) | blank(before: PageNumber) | filler

pub fn Slot.number(self) -> Int? {
  if self is :page(page) { page.number } else { none }
}

pub spec fn pages_in(slots: [Slot]) -> [Page] {
  slots.flat_map(slot => if slot is :page(page) { [page] } else { [] })
}

// The book that the customer asked for: each selected page, after the blanks that they put before
// it.
pub spec fn as_placed(pages: [Page], folding: Folding) -> [Slot] {
  pages.flat_map(
    page => List.filled(blanks_at(page, folding), Slot.blank(page.number)) + [Slot.page(page)]
  )
}

pub spec fn blanks_at(page: Page, folding: Folding) -> Int {
  if folding == :one_sided { 0 } else { page.blanks_before }
}

// How many pages of the book the customer asked for, counting their blanks.
pub spec fn placed_count(document: Document) -> Int {
  document.pages.selected().sum(page => 1 + blanks_at(page, document.folding))
}

pub fn lay_out(document: Document) -> List<Slot> {
  claim pages_in(result) == document.pages.selected()
  claim result.size % document.folding.pages_per_sheet == 0
  claim if document.folding == :booklet { result.size % 4 == 0 }

  // Apart from fillers, it has just the blanks that were placed, each where it was put.
  claim result.filter(slot => slot != :filler)
    == as_placed(document.pages.selected(), document.folding)

  // The fillers come together at the end, or else just inside the back cover.
  spec cover = if document.has_back_cover and document.pages.selected().size > 1 { 1 } else { 0 }
  claim every at, slot in result {
    (slot == :filler) == (placed_count(document) - cover <= at < result.size - cover)
  }

  // Nobody pays for a whole sheet of blanks that they didn't ask for.
  claim result.count(slot => slot == :filler) < document.folding.pages_per_sheet
  claim 0 <= result.size - placed_count(document) < document.folding.pages_per_sheet

  selected = document.pages.selected()
  slots = place(selected, document.folding)
  filler_at = if document.has_back_cover and selected.size > 1 {
    slots.size - 1
  } else {
    slots.size
  }

  fill(slots, filler_at, (-slots.size).floor_mod(document.folding.pages_per_sheet))
}

pub proof fn no_page_is_repeated(document: Document, page: Page, earlier: Int, later: Int) {
  spec slots = lay_out(document)

  require 0 <= earlier < later < slots.size

  claim not (slots[earlier] == :page(page) and slots[later] == :page(page))

  if slots[earlier] == :page(page) and slots[later] == :page(page) {
    place_among_pages(slots[..later], earlier)
  }
}

pub proof fn only_selected_pages_are_placed(document: Document, at: Int) {
  spec slots = lay_out(document)

  require 0 <= at < slots.size

  claim if slots[at] is :page(page) {
    page.is_selected and document.pages.all.get(page.number - 1) == page
  }

  place_among_pages(slots, at)
}

proof fn place_among_pages(slots: [Slot], at: Int) {
  require 0 <= at < slots.size
  claim if slots[at] is :page(page) { pages_in(slots).get(pages_in(slots[..at]).size) == page }
}

fn place(pages: [Page], folding: Folding) -> List<Slot> {
  claim result == as_placed(pages, folding)
  claim pages_in(result) == pages
  claim result.size == pages.sum(page => 1 + blanks_at(page, folding))
  claim every slot in result { slot != :filler }

  var slots = List<Slot>()
  for page in pages {
    // A blank can't help loose one-sided sheets, so it would only waste one.
    if folding != :one_sided { slots.grow_by(page.blanks_before, :blank(page.number)) }
    slots.push(:page(page))
  }

  slots
}

fn fill(slots: [Slot], at: Int, count: Size) -> List<Slot> {
  require 0 <= at <= slots.size
  proved require every slot in slots { slot != :filler }
  claim pages_in(result) == pages_in(slots)
  claim result.filter(slot => slot != :filler) == slots
  claim result.count(slot => slot == :filler) == count

  slots[..at] + List.filled(count, Slot.filler) + slots[at..]
}
