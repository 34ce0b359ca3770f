// What goes on each page of a document's print file. With the same images, two documents make the
// same file just when they have the same plan.
import ./document { Document }
import ./layout { Slot, lay_out, only_selected_pages_are_placed }
import ./pages { Page, PageNumber }
import ./paper { Paper }
import ./pictures { Split, is_seen_whole, splits }
import ./price { bill, side_yen }
import ./skipping { printed_sides, sides_hold_the_book }

// A gray pixel is one number, so it has no way to hold a color.
pub table Ink | channels: Int | color_space: Str {
  gray        | 1             | "DeviceGray"
  color       | 3             | "DeviceRGB"
}

// How one of the customer's pages is printed.
pub data Imprint { page: PageNumber, ink: Ink, touches_fold: Bool }

// Each side's pages go from left to right, and one that's none stays white.
pub data Plan { paper: Paper, is_booklet: Bool, sides: List<List<Imprint?>> }

pub fn plan_of(document: Document) -> Plan {
  spec printed = printed_sides(document)
  claim result.paper == document.paper and result.is_booklet == (document.folding == :booklet)

  // It has the sides that fold into the book, with the same pages in the same places.
  claim result.sides.size == printed.size
  claim every at, side in result.sides {
    side.size == printed[at].slots.size
      and every i, imprint in side { stands_for(imprint, printed[at].slots[i], document) }
  }

  // It has just the sides that are paid for, and no color that isn't.
  claim result.sides.size == bill(document).color_sides + bill(document).mono_sides
  claim every at, side in result.sides {
    side.any(imprint => imprint?.ink == some(Ink.color))
      == (side_yen(printed[at], document.paper) == document.paper.color_yen)
  }

  is_booklet = document.folding == :booklet
  found = splits(document)
  proof sides_hold_the_book(document)
  prove every at, slot in lay_out(document) {
    stands_for(imprint_of(slot, is_booklet, found), slot, document)
  } by {
    only_selected_pages_are_placed(document, at)
  }

  sides =
    printed_sides(document).map(side => side.slots.map(slot => imprint_of(slot, is_booklet, found)))
  Plan { paper: document.paper, is_booklet, sides }
}

fn imprint_of(slot: Slot, is_booklet: Bool, found: [Split]) -> Imprint? {
  :page(page) = slot else return none
  Imprint {
    page: page.number,
    ink: if page.is_color { :color } else { :gray },
    touches_fold: is_booklet and page.half is not none and not found.any(split => split.has(slot)),
  }
}

spec fn stands_for(imprint: Imprint?, slot: Slot, document: Document) -> Bool {
  :page(page) = slot else return imprint is none
  imprint is some(it)
    and it.page == page.number
    and (it.ink == :color) == page.is_color
    and it.touches_fold == (document.folding == :booklet and faces_other_half(page, document))
}

spec fn faces_other_half(page: Page, document: Document) -> Bool {
  match page.half {
    some(:first) => is_seen_whole(document, page.number)
    some(:second) => is_seen_whole(document, page.number - 1)
    none => false
  }
}
