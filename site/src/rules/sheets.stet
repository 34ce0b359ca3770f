// Arranges a book's pages on the sheets that come out of the machine.
import ./document { Document }
import ./folded { as_printed, as_read, as_seen, as_stacked }
import ./layout { Slot, as_placed, lay_out, pages_in }
import ./paper { Folding, Spine }

// One side of a sheet that will be folded, as you see it when you look at that side.
pub data Halves { left: Slot, right: Slot }

pub type Sheet =
  | folded(outside: Halves, inside: Halves)
  | two_sided(front: Slot, back: Slot)
  | one_sided(front: Slot)

// What one pass through the printer puts on the paper, from left to right.
pub data Side { slots: List<Slot> }

pub fn Side.is_blank(self) -> Bool {
  claim result == every slot in @slots { slot is :blank(_) | :filler }

  not @slots.any(slot => slot is :page(_))
}

pub fn Sheet.sides(self) -> List<Side> {
  claim as_printed(result) == self

  match self {
    :folded(outside, inside) => [
      Side { slots: [outside.left, outside.right] },
      Side { slots: [inside.left, inside.right] },
    ]
    :two_sided(front, back) => [Side { slots: [front] }, Side { slots: [back] }]
    :one_sided(front) => [Side { slots: [front] }]
  }
}

// The sheets of one copy. A booklet's outermost sheet comes first.
pub fn impose(document: Document) -> List<Sheet> {
  claim as_read(result, document.spine) == lay_out(document)

  // Every selected page is read exactly once, and in order.
  claim pages_in(as_read(result, document.spine)) == document.pages.selected()
  claim if document.folding == :booklet { as_read(result, document.spine).size % 4 == 0 }
  claim result.size * document.folding.pages_per_sheet == lay_out(document).size
  claim every sheet in result { folding_of(sheet) == document.folding }

  slots = lay_out(document)
  match document.folding {
    :booklet => nest(slots, document.spine)
    :two_sided => stack_two_sided(slots)
    :one_sided => stack_one_sided(slots)
  }
}

// Every side of one copy, in order.
pub fn all_sides(document: Document) -> List<Side> {
  claim as_stacked(result, document.folding) == impose(document)
  claim result.size == impose(document).size * if document.folding == :one_sided { 1 } else { 2 }

  sheets = impose(document)
  proof sides_stack_up(sheets, document.folding)
  sheets.flat_map(sheet => sheet.sides())
}

// The sides that are in the print file, and are paid for. Only the last side can be skipped.
// Without any other, the machine would print the later ones in the wrong places, or leave out a
// sheet.
pub fn printed_sides(document: Document) -> List<Side> {
  spec all = all_sides(document)
  claim result == all[..all.size - skipped_count(document)]

  // Skipping moves no page, and loses no page or sheet.
  claim as_stacked(result, document.folding).map(as_seen) == impose(document).map(as_seen)

  var sides = all_sides(document)
  if document.skips_blank_sides and sides.last() is some(last) and last.is_blank() {
    proof only_two_sided_sheets_skip(document)
    proof blank_back_can_go(impose(document), document.folding)
    sides.truncate(sides.size - 1)
  }

  sides
}

pub spec fn skipped_count(document: Document) -> Int {
  if document.skips_blank_sides and all_sides(document) is [.., last] and last.is_blank() {
    1
  } else {
    0
  }
}

proof fn sides_stack_up(sheets: [Sheet], folding: Folding) {
  require every sheet in sheets { folding_of(sheet) == folding }
  claim as_stacked(sheets.flat_map(sheet => sheet.sides()), folding) == sheets
  claim sheets.flat_map(sheet => sheet.sides()).size
    == sheets.size * if folding == :one_sided { 1 } else { 2 }

  if sheets.size > 0 {
    sides_stack_up(sheets[1..], folding)
    prove sheets.flat_map(sheet => sheet.sides())
      == sheets[0].sides() + sheets[1..].flat_map(sheet => sheet.sides())
  }
}

proof fn blank_back_can_go(sheets: [Sheet], folding: Folding) {
  spec sides = sheets.flat_map(sheet => sheet.sides())

  require folding != :one_sided and every sheet in sheets { folding_of(sheet) == folding }
  require sides is [.., last] and last.is_blank()

  claim as_stacked(sides[..sides.size - 1], folding).map(as_seen) == sheets.map(as_seen)

  spec rest = sheets[1..].flat_map(sheet => sheet.sides())
  prove sides == sheets[0].sides() + rest
  if sheets.size > 1 {
    blank_back_can_go(sheets[1..], folding)
    prove sides[..sides.size - 1][..2] == sheets[0].sides()
  }
}

// One-sided sheets have no blanks or fillers, so their hidden switch does nothing.
pub proof fn only_two_sided_sheets_skip(document: Document) {
  claim if document.folding == :one_sided { skipped_count(document) == 0 }

  if document.folding == :one_sided and all_sides(document) is [.., last] {
    spec sheets = impose(document)
    prove sheets == sheets[..sheets.size - 1] + [sheets[sheets.size - 1]]
    prove last.slots.size == 1
    sides_are_read(sheets, document.spine)
    prove lay_out(document).has(last.slots[0])
    prove every slot in as_placed(document.pages.selected(), :one_sided) { slot is :page(_) }
    prove every slot in lay_out(document) { slot is :page(_) }
  }
}

pub proof fn sides_hold_the_book(document: Document) {
  claim every side in printed_sides(document) {
    every slot in side.slots { lay_out(document).has(slot) }
  }

  sides_are_read(impose(document), document.spine)
}

proof fn sides_are_read(sheets: [Sheet], spine: Spine) {
  claim every side in sheets.flat_map(sheet => sheet.sides()) {
    every slot in side.slots { as_read(sheets, spine).has(slot) }
  }

  if sheets.size > 0 { sides_are_read(sheets[1..], spine) }
}

// The outer sheet has the first two pages and the last two, and the rest are a booklet inside it.
fn nest(slots: [Slot], spine: Spine) -> List<Sheet> {
  require slots.size % 4 == 0
  claim result.size * 4 == slots.size
  claim every sheet in result { sheet is :folded(_, _) }
  claim as_read(result, spine) == slots

  if slots.is_empty() { return [] }
  last = slots.size - 1
  outer = Sheet.folded(
    outside: side_by_side(slots[last], slots[0], spine),
    inside: side_by_side(slots[1], slots[last - 1], spine),
  )

  [outer] + nest(slots[2..last - 1], spine)
}

// A book with its spine on the left is read from left to right, and one with its spine on the right
// from right to left.
fn side_by_side(first: Slot, second: Slot, spine: Spine) -> Halves {
  match spine {
    :left => Halves { left: first, right: second }
    :right => Halves { left: second, right: first }
  }
}

fn stack_two_sided(slots: [Slot]) -> List<Sheet> {
  require slots.size % 2 == 0
  claim result.size * 2 == slots.size
  claim every sheet in result { sheet is :two_sided(_, _) }
  claim every spine: Spine { as_read(result, spine) == slots }

  if slots.is_empty() { return [] }
  [Sheet.two_sided(slots[0], slots[1])] + stack_two_sided(slots[2..])
}

fn stack_one_sided(slots: [Slot]) -> List<Sheet> {
  claim result.size == slots.size
  claim every sheet in result { sheet is :one_sided(_) }
  claim every spine: Spine { as_read(result, spine) == slots }

  if slots.is_empty() { return [] }
  [Sheet.one_sided(slots[0])] + stack_one_sided(slots[1..])
}

spec fn folding_of(sheet: Sheet) -> Folding {
  match sheet {
    :folded(_, _) => :booklet
    :two_sided(_, _) => :two_sided
    :one_sided(_) => :one_sided
  }
}
