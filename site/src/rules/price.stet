// What a document costs.
import ./document { Document }
import ./folded { as_read }
import ./layout { Slot, pages_in, placed_count }
import ./paper { Paper, Spine }
import ./sheets { Sheet, Side, impose }
import ./skipping { all_sides, printed_sheets, printed_sides, skipped_count, unskipped_sides }

// The counts are for one copy, and `yen` is for all of the copies.
pub data Bill { sheets: Int, color_sides: Int, mono_sides: Int, skipped_sides: Int = 0, yen: Int }

pub fn is_color(side: Side) -> Bool {
  claim result == (color_pages(side.slots) > 0)

  side.slots.any(slot => slot is :page(page) and page.is_color)
}

// A blank side that's printed costs as much as a black and white one.
pub fn side_yen(side: Side, paper: Paper) -> Int {
  claim result == if color_pages(side.slots) > 0 { paper.color_yen } else { paper.mono_yen }

  if is_color(side) { paper.color_yen } else { paper.mono_yen }
}

pub fn bill(document: Document) -> Bill {
  spec printed = unskipped_sides(document)

  // It counts the sheets, and puts each of their sides down as color, black and white or skipped.
  claim result.sheets == impose(document).size
  claim result.color_sides == printed.count(is_color)
  claim result.color_sides + result.mono_sides == printed.size
  claim result.skipped_sides == skipped_count(document)

  // The receipt's lines add up to it, and so do the prices in the Sheets step.
  claim result.yen
    == document.copies * (
      result.color_sides * document.paper.color_yen + result.mono_sides * document.paper.mono_yen
    )
  claim result.yen == document.copies * printed.sum(side => side_yen(side, document.paper))

  // Coins can pay it exactly.
  claim result.yen >= 0 and result.yen % 10 == 0

  sheets = printed_sheets(document)
  sides = sheets.flat_map(sheet => sheet.printed)
  color_sides = sides.count(is_color)
  mono_sides = sides.size - color_sides
  skipped_sides = sheets.count(sheet => sheet.skipped_back is not none)

  proof sides_add_up(sides, document.paper)
  one_copy = color_sides * document.paper.color_yen + mono_sides * document.paper.mono_yen
  Bill {
    sheets: sheets.size,
    color_sides,
    mono_sides,
    skipped_sides,
    yen: document.copies * one_copy,
  }
}

// How much more all the copies cost from a file that follows "Page order", which skips nothing.
pub fn own_file_extra(document: Document) -> Int {
  claim bill(document).yen + result
    == document.copies * all_sides(document).sum(side => side_yen(side, document.paper))
  claim (result > 0) == (skipped_count(document) > 0)
  claim result >= 0

  cost = bill(document)
  proof a_skipped_side_is_mono(document)
  document.copies * (cost.skipped_sides * document.paper.mono_yen)
}

pub fn total_yen(documents: [Document]) -> Int {
  claim result >= 0 and result % 10 == 0

  documents.sum(document => bill(document).yen)
}

// The pages whose sides already cost the color price.
pub fn free_to_color(document: Document) -> List<Int> {
  color_sides = printed_sides(document).filter(is_color)
  color_sides.flat_map(side => side.slots.filter_map(slot => slot.number()))
}

// The brief's rule. `bill`'s claims count sides with `Sheet.sides` and `is_color`, as its code
// does. These count the pages on each sheet instead, so a slip in either of those would show here.
pub proof fn color_price_is_just_for_sides_with_a_color_page(document: Document) {
  spec sheets = impose(document)
  spec cost = bill(document)

  require bill(document) returns _

  claim cost.color_sides == sheets.sum(sides_with_color)
  claim cost.color_sides + cost.mono_sides == sheets.sum(side_count) - skipped_count(document)

  sides_are_counted(sheets)
  a_skipped_side_is_mono(document)
}

// Nobody pays for more sheets than their pages and their own blanks need, or for more color sides
// than they have color pages.
pub proof fn nobody_is_overcharged(document: Document) {
  spec cost = bill(document)

  require bill(document) returns _

  claim cost.sheets == placed_count(document).ceil_div(document.folding.pages_per_sheet)
  claim cost.color_sides <= document.pages.selected().count(page => page.is_color)

  color_price_is_just_for_sides_with_a_color_page(document)
  color_sides_are_needed(impose(document), document.spine)
  blanks_have_no_color(as_read(impose(document), document.spine))
}

// Turning the switch on never raises the price, or changes the paper. Every side that has a page
// is still printed, in the same place.
pub proof fn skipping_does_no_harm(document: Document) {
  spec skipping = document.after(:set_skipping(true))
  claim bill(skipping).yen <= bill(document).yen
  claim impose(skipping) == impose(document)
  claim every at, side in all_sides(document) {
    if side.slots.any(slot => slot is :page(_)) { printed_sides(skipping).get(at) == side }
  }

  if bill(document) returns _ and bill(skipping) returns _ {
    prove all_sides(skipping) == all_sides(document)
    a_skipped_side_is_mono(document)
    a_skipped_side_is_mono(skipping)
  }
}

spec fn color_pages(slots: [Slot]) -> Int {
  slots.count(slot => slot is :page(page) and page.is_color)
}

spec fn side_count(sheet: Sheet) -> Int {
  if sheet is :one_sided(_) { 1 } else { 2 }
}

spec fn sides_with_color(sheet: Sheet) -> Int {
  match sheet {
    :folded(outside, inside) => min(1, color_pages([outside.left, outside.right]))
      + min(1, color_pages([inside.left, inside.right]))
    :two_sided(front, back) => color_pages([front]) + color_pages([back])
    :one_sided(front) => color_pages([front])
  }
}

proof fn a_skipped_side_is_mono(document: Document) {
  require impose(document) returns _
  claim all_sides(document).count(is_color) == unskipped_sides(document).count(is_color)
  claim all_sides(document).sum(side => side_yen(side, document.paper))
    == unskipped_sides(document).sum(side => side_yen(side, document.paper))
      + skipped_count(document) * document.paper.mono_yen

  if skipped_count(document) > 0 and all_sides(document) is [.., last] {
    prove all_sides(document) == unskipped_sides(document) + [last]
  }
}

proof fn sides_are_counted(sheets: [Sheet]) {
  spec sides = sheets.flat_map(sheet => sheet.sides())
  claim sides.size == sheets.sum(side_count)
    and sides.count(is_color) == sheets.sum(sides_with_color)

  if sheets.size > 0 { sides_are_counted(sheets[..sheets.size - 1]) }
}

proof fn sides_add_up(sides: [Side], paper: Paper) {
  spec color_sides = sides.count(is_color)
  claim sides.sum(side => side_yen(side, paper))
    == color_sides * paper.color_yen + (sides.size - color_sides) * paper.mono_yen

  if sides.size > 0 { sides_add_up(sides[1..], paper) }
}

proof fn color_sides_are_needed(sheets: [Sheet], spine: Spine) {
  claim sheets.sum(sides_with_color) <= color_pages(as_read(sheets, spine))

  if sheets.size > 0 { color_sides_are_needed(sheets[1..], spine) }
}

proof fn blanks_have_no_color(slots: [Slot]) {
  claim color_pages(slots) == pages_in(slots).count(page => page.is_color)

  if slots.size > 0 { blanks_have_no_color(slots[..slots.size - 1]) }
}
