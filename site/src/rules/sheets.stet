// Arranges a book's pages on the sheets that come out of the machine.
import ./document { Document }
import ./folded { as_printed, as_read }
import ./layout { Slot, lay_out, pages_in }
import ./paper { Folding, Spine }

// One side of a sheet that will be folded, as you see it when you look at that side.
pub data Halves { left: Slot, right: Slot }

pub type Sheet =
  | folded(outside: Halves, inside: Halves)
  | two_sided(front: Slot, back: Slot)
  | one_sided(front: Slot)

// What one pass through the printer puts on the paper, from left to right.
pub data Side { slots: List<Slot> }

pub fn Side.is_blank(self) -> Bool {
  claim result == every slot in @slots { slot is :blank(_) | :filler }

  not @slots.any(slot => slot is :page(_))
}

pub fn Sheet.sides(self) -> List<Side> {
  claim as_printed(result) == self

  match self {
    :folded(outside, inside) => [
      Side { slots: [outside.left, outside.right] },
      Side { slots: [inside.left, inside.right] },
    ]
    :two_sided(front, back) => [Side { slots: [front] }, Side { slots: [back] }]
    :one_sided(front) => [Side { slots: [front] }]
  }
}

// The sheets of one copy. A booklet's outermost sheet comes first.
pub fn impose(document: Document) -> List<Sheet> {
  claim as_read(result, document.spine) == lay_out(document)

  // Every selected page is read exactly once, and in order.
  claim pages_in(as_read(result, document.spine)) == document.pages.selected()
  claim if document.folding == :booklet { as_read(result, document.spine).size % 4 == 0 }
  claim result.size * document.folding.pages_per_sheet == lay_out(document).size
  claim every sheet in result { folding_of(sheet) == document.folding }

  slots = lay_out(document)
  match document.folding {
    :booklet => nest(slots, document.spine)
    :two_sided => stack_two_sided(slots)
    :one_sided => stack_one_sided(slots)
  }
}

// The outer sheet has the first two pages and the last two, and the rest are a booklet inside it.
fn nest(slots: [Slot], spine: Spine) -> List<Sheet> {
  require slots.size % 4 == 0
  claim result.size * 4 == slots.size
  claim every sheet in result { sheet is :folded(_, _) }
  claim as_read(result, spine) == slots

  if slots.is_empty() { return [] }
  last = slots.size - 1
  outer = Sheet.folded(
    outside: side_by_side(slots[last], slots[0], spine),
    inside: side_by_side(slots[1], slots[last - 1], spine),
  )

  [outer] + nest(slots[2..last - 1], spine)
}

// A book with its spine on the left is read from left to right, and one with its spine on the right
// from right to left.
fn side_by_side(first: Slot, second: Slot, spine: Spine) -> Halves {
  match spine {
    :left => Halves { left: first, right: second }
    :right => Halves { left: second, right: first }
  }
}

fn stack_two_sided(slots: [Slot]) -> List<Sheet> {
  require slots.size % 2 == 0
  claim result.size * 2 == slots.size
  claim every sheet in result { sheet is :two_sided(_, _) }
  claim every spine: Spine { as_read(result, spine) == slots }

  if slots.is_empty() { return [] }
  [Sheet.two_sided(slots[0], slots[1])] + stack_two_sided(slots[2..])
}

fn stack_one_sided(slots: [Slot]) -> List<Sheet> {
  claim result.size == slots.size
  claim every sheet in result { sheet is :one_sided(_) }
  claim every spine: Spine { as_read(result, spine) == slots }

  if slots.is_empty() { return [] }
  [Sheet.one_sided(slots[0])] + stack_one_sided(slots[1..])
}

pub spec fn folding_of(sheet: Sheet) -> Folding {
  match sheet {
    :folded(_, _) => :booklet
    :two_sided(_, _) => :two_sided
    :one_sided(_) => :one_sided
  }
}
