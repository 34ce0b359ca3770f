// What happens to real paper when it's folded and read. The claims in sheets.stet are judged
// against this, so it shares no code with them.
import ./layout { Slot }
import ./paper { Folding, Spine }
import ./sheets { Halves, Sheet, Side }

// The pages that a reader meets from the front cover to the back. Each folded sheet is wrapped
// round those that come after it, and each flat one lies on top of them.
pub spec fn as_read(sheets: [Sheet], spine: Spine) -> [Slot] {
  sheet = sheets.first() else return []
  rest = as_read(sheets[1..], spine)

  // When the fold is to the left of the front cover, that cover is the outside's right half. What's
  // behind a right half is a left half, once the sheet is turned over.
  match (sheet, spine) {
    (:folded(outside, inside), :left) =>
      [outside.right, inside.left] + rest + [inside.right, outside.left]
    (:folded(outside, inside), :right) =>
      [outside.left, inside.right] + rest + [inside.left, outside.right]
    (:two_sided(front, back), _) => [front, back] + rest
    (:one_sided(front), _) => [front] + rest
  }
}

// The sheet that comes of printing these sides, each from left to right. The first is its outside,
// or its front.
pub spec fn as_printed(sides: [Side]) -> Sheet? {
  match sides.map(side => side.slots) {
    [[a, b], [c, d]] => Sheet.folded(Halves { left: a, right: b }, Halves { left: c, right: d })
    [[front], [back]] => Sheet.two_sided(front, back)
    [[front]] => Sheet.one_sided(front)
    else => none
  }
}

// The sheets that come out of a machine that's given these sides in order. Unless it's set to
// one-sided, it prints every second side on the back of the one before.
pub spec fn as_stacked(sides: [Side], folding: Folding) -> [Sheet] {
  per_sheet = if folding == :one_sided { 1 } else { 2 }
  if sides.size < per_sheet { return with_white_back(sides) }
  sheet = as_printed(sides[..per_sheet]) else return []
  [sheet] + as_stacked(sides[per_sheet..], folding)
}

// A side that's left over at the end gets a sheet of its own, whose back stays white.
spec fn with_white_back(sides: [Side]) -> [Sheet] {
  white = Slot.filler
  match sides.map(side => side.slots) {
    [[left, right]] => [Sheet.folded(Halves { left, right }, Halves { left: white, right: white })]
    [[front]] => [Sheet.two_sided(front, white)]
    else => []
  }
}

// On paper, a blank can't be told from a filler.
pub spec fn as_seen(sheet: Sheet) -> Sheet {
  match sheet {
    :folded(outside, inside) => :folded(
      Halves { left: whitened(outside.left), right: whitened(outside.right) },
      Halves { left: whitened(inside.left), right: whitened(inside.right) },
    )
    :two_sided(front, back) => :two_sided(whitened(front), whitened(back))
    :one_sided(front) => :one_sided(whitened(front))
  }
}

spec fn whitened(slot: Slot) -> Slot {
  if slot is :page(_) { slot } else { :filler }
}
