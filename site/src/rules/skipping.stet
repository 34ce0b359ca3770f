// Decides which sides of the sheets are printed, and which is skipped. The Sheets step, the price
// and the print file all go by this.
import ./document { Document }
import ./folded { as_read, as_seen, as_stacked }
import ./layout { as_placed, lay_out }
import ./paper { Folding, Spine }
import ./sheets { Sheet, Side, folding_of, impose }

// The sides in `printed` are in the print file, and are paid for. The front comes first.
pub data PrintedSheet { printed: List<Side>, skipped_back: Side? = none }

// Only the back of the last sheet can be skipped. Without any other side, the machine would print
// the later ones in the wrong places, or leave out a sheet.
pub fn printed_sheets(document: Document) -> List<PrintedSheet> {
  // They're the sheets of one copy, and each still has all its sides.
  claim result.size == impose(document).size
  claim every at, sheet in result { sides_of(sheet) == impose(document)[at].sides() }

  claim result.count(sheet => sheet.skipped_back is not none) == skipped_count(document)
  claim result.flat_map(sheet => sheet.printed) == unskipped_sides(document)

  var sheets = impose(document).map(sheet => PrintedSheet { printed: sheet.sides() })
  proof only_two_sided_sheets_skip(document)
  proof all_are_printed(impose(document), sheets)
  if document.skips_blank_sides
      and sheets is [.., last]
      and last.printed is [front, back]
      and back.is_blank() {
    sheets[sheets.size - 1] = PrintedSheet { printed: [front], skipped_back: back }
  }

  sheets
}

// The pages of the print file.
pub fn printed_sides(document: Document) -> List<Side> {
  claim result == unskipped_sides(document)

  // Skipping moves no page, and loses no page or sheet.
  claim as_stacked(result, document.folding).map(as_seen) == impose(document).map(as_seen)

  sheets = printed_sheets(document)
  proof only_two_sided_sheets_skip(document)
  proof if skipped_count(document) > 0 { blank_back_can_go(impose(document), document.folding) }
  sheets.flat_map(sheet => sheet.printed)
}

spec fn sides_of(sheet: PrintedSheet) -> [Side] {
  if sheet.skipped_back is some(back) { sheet.printed + [back] } else { sheet.printed }
}

// Every side of one copy, in order, with none skipped.
pub spec fn all_sides(document: Document) -> [Side] {
  claim as_stacked(result, document.folding) == impose(document)
  claim result.size == impose(document).size * if document.folding == :one_sided { 1 } else { 2 }

  sheets = impose(document)
  proof sides_stack_up(sheets, document.folding)
  sheets.flat_map(sheet => sheet.sides())
}

pub spec fn skipped_count(document: Document) -> Int {
  if document.skips_blank_sides and all_sides(document) is [.., last] and has_no_page(last) {
    1
  } else {
    0
  }
}

pub spec fn unskipped_sides(document: Document) -> [Side] {
  all = all_sides(document)
  all[..all.size - skipped_count(document)]
}

spec fn has_no_page(side: Side) -> Bool {
  every slot in side.slots { slot is :blank(_) | :filler }
}

// One-sided sheets have no blanks or fillers, so their hidden switch does nothing.
pub proof fn only_two_sided_sheets_skip(document: Document) {
  require impose(document) returns _
  claim if document.folding == :one_sided { skipped_count(document) == 0 }

  if document.folding == :one_sided and all_sides(document) is [.., last] {
    spec sheets = impose(document)
    prove sheets == sheets[..sheets.size - 1] + [sheets[sheets.size - 1]]
    prove last.slots.size == 1
    sides_are_read(sheets, document.spine)
    prove lay_out(document).has(last.slots[0])
    prove every slot in as_placed(document.pages.selected(), :one_sided) { slot is :page(_) }
    prove every slot in lay_out(document) { slot is :page(_) }
  }
}

pub proof fn sides_hold_the_book(document: Document) {
  claim every side in printed_sides(document) {
    every slot in side.slots { lay_out(document).has(slot) }
  }

  sides_are_read(impose(document), document.spine)
}

proof fn all_are_printed(sheets: [Sheet], whole: [PrintedSheet]) {
  require whole.size == sheets.size
  require every at, sheet in whole { sheet.printed == sheets[at].sides() }
  claim whole.flat_map(sheet => sheet.printed) == sheets.flat_map(sheet => sheet.sides())

  if sheets.size > 0 {
    all_are_printed(sheets[..sheets.size - 1], whole[..whole.size - 1])
  }
}

proof fn sides_stack_up(sheets: [Sheet], folding: Folding) {
  require every sheet in sheets { folding_of(sheet) == folding }
  claim as_stacked(sheets.flat_map(sheet => sheet.sides()), folding) == sheets
  claim sheets.flat_map(sheet => sheet.sides()).size
    == sheets.size * if folding == :one_sided { 1 } else { 2 }

  if sheets.size > 0 {
    sides_stack_up(sheets[1..], folding)
    prove sheets.flat_map(sheet => sheet.sides())
      == sheets[0].sides() + sheets[1..].flat_map(sheet => sheet.sides())
  }
}

proof fn blank_back_can_go(sheets: [Sheet], folding: Folding) {
  spec sides = sheets.flat_map(sheet => sheet.sides())

  require folding != :one_sided and every sheet in sheets { folding_of(sheet) == folding }
  require sides is [.., last] and has_no_page(last)

  claim as_stacked(sides[..sides.size - 1], folding).map(as_seen) == sheets.map(as_seen)

  spec rest = sheets[1..].flat_map(sheet => sheet.sides())
  prove sides == sheets[0].sides() + rest
  if sheets.size > 1 { blank_back_can_go(sheets[1..], folding) }
}

proof fn sides_are_read(sheets: [Sheet], spine: Spine) {
  claim every side in sheets.flat_map(sheet => sheet.sides()) {
    every slot in side.slots { as_read(sheets, spine).has(slot) }
  }

  if sheets.size > 0 { sides_are_read(sheets[1..], spine) }
}
