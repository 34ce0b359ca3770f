// Looks for places where one blank more or fewer would join a picture or lower the price.
import ./document { Change, Document }
import ./folded { as_read }
import ./layout { lay_out }
import ./pages { Page, PageNumber, max_blanks }
import ./pictures { splits }
import ./price { bill }
import ./sheets { impose }

// `joins` has the first page of each picture that the change would join.
pub data Offer { change: Change, joins: List<PageNumber>, extra_yen: Int }

// Every offer is tried out on the document, so a proposal needn't be any good.
pub fn offers(document: Document) -> List<Offer> {
  claim every offer in result { is_honest(offer, document) }
  claim every offer in result { keeps_contents(document, document.after(offer.change)) }
  claim every offer in result { offer.joins.size > 0 or offer.extra_yen < 0 }
  claim if would_help(document, :join_pictures) {
    result.any(offer => offer.change == :join_pictures)
  }

  (split_now, yen_now) = (split_pages(document), bill(document).yen)
  var found = List<Offer>()
  changes = proposals(document)
  for at, change in changes {
    invariant if changes[..at].has(:join_pictures) and would_help(document, :join_pictures) {
      found.any(offer => offer.change == :join_pictures)
    }

    // These keep the search short, since an offer that's been found isn't looked at again.
    invariant every earlier in found { is_honest(earlier, document) }
    invariant every earlier in found { keeps_contents(document, document.after(earlier.change)) }

    changed = document.after(change)
    still_split = split_pages(changed)
    joins = split_now.filter(first => not still_split.has(first))
    extra_yen = bill(changed).yen - yen_now
    is_harmless = still_split.all(first => split_now.has(first))
    if is_harmless and (joins.size > 0 or extra_yen < 0) {
      offer = Offer { change, joins, extra_yen }
      prove is_honest(offer, document)
      prove keeps_contents(document, changed)
      found.push(offer)
    }
  }

  found
}

// An offer names its true price, joins just the pictures that it says it does, and splits no
// others.
spec fn is_honest(offer: Offer, document: Document) -> Bool {
  opaque

  changed = document.after(offer.change)
  offer.extra_yen == bill(changed).yen - bill(document).yen and every first: PageNumber {
    offer.joins.has(first) == (is_split(document, first) and not is_split(changed, first))
      and if is_split(changed, first) { is_split(document, first) }
  }
}

// The change joins a picture, and splits none.
pub spec fn would_help(document: Document, change: Change) -> Bool {
  changed = document.after(change)
  (any first: PageNumber { is_split(document, first) and not is_split(changed, first) })
    and every first: PageNumber {
      if is_split(changed, first) { is_split(document, first) }
    }
}

pub spec fn is_split(document: Document, first: Int) -> Bool {
  opaque

  splits(document).any(split => split.first == first)
}

// Leaving out a page or its color would save money, and unlinking a picture would end its warning,
// but the customer asked for those. So only the blanks and the back cover may differ.
spec fn keeps_contents(before: Document, after: Document) -> Bool {
  opaque

  (were, are) = (before.pages.all, after.pages.all)
  after == Document { ..before, pages: after.pages, has_back_cover: after.has_back_cover }
    and are.size == were.size
    and every i, page in are {
      page == Page { ..were[i], blanks_before: page.blanks_before }
    }
}

fn split_pages(document: Document) -> List<PageNumber> {
  claim every first: PageNumber { result.has(first) == is_split(document, first) }

  splits(document).map(split => split.first)
}

fn proposals(document: Document) -> List<Change> {
  claim every change in result {
    change is :set_blanks_before(_, _) | :set_back_cover(_) | :join_pictures
  }

  claim result.has(:join_pictures)

  var changes = List<Change>()
  for at, page in document.pages.selected() {
    if page.blanks_before > 0 {
      changes.push(:set_blanks_before(page.number, page.blanks_before - 1))
    }

    // A blank before the first page would become the front cover.
    is_cover = at == 0 and page.half != :first
    if page.blanks_before < max_blanks and not is_cover and page.half != :second {
      changes.push(:set_blanks_before(page.number, page.blanks_before + 1))
    }
  }

  if not document.has_back_cover { changes.push(:set_back_cover(true)) }
  changes.push(:join_pictures)
  changes
}

// The few offers that are worth a button. Those that join the most pictures come first, and of
// these the cheapest, the nearest to the front, and the nearest to the picture. If there's nothing
// to join, it's the one that saves the most.
pub fn shortlist(all: [Offer]) -> List<Offer> {
  claim every offer in result { all.has(offer) }
  claim result.is_empty() == all.is_empty()
  claim every shown in result {
    every other in all { other.joins.size <= shown.joins.size }
  }

  claim every other in all {
    if other.joins.size == result[0].joins.size { result[0].extra_yen <= other.extra_yen }
  }

  most = all.map(offer => offer.joins.size).max() else return []
  best = all.filter(offer => offer.joins.size == most)
  cheapest = best.min_by(offer => offer.extra_yen) else return []
  var chosen: List<Offer> = [cheapest]
  single = best.filter(offer => offer.change != :join_pictures)
  if most > 0 and not single.is_empty() {
    chosen.push_unique(single[0])
    chosen.push_unique(single[single.size - 1])
  }

  chosen
}

// What a cheaper document does without.
pub type Saving = sheet | color_side | skipped_side

// It's none if the change saves no money. If it saves in several ways, this is the first of them.
pub fn saving_of(document: Document, change: Change) -> Saving? {
  spec changed = document.after(change)

  // A change of blanks has no other way to save.
  claim if keeps_contents(document, changed) {
    (result is none) == (bill(changed).yen >= bill(document).yen)
  }

  (before, after) = (bill(document), bill(document.after(change)))
  if after.yen >= before.yen { return none }
  if after.sheets < before.sheets { return Saving.sheet }
  if after.color_sides < before.color_sides { return Saving.color_side }
  if after.skipped_sides > before.skipped_sides { return Saving.skipped_side }
  proof if keeps_contents(document, changed) { nothing_else_saves(document, changed) }
  none
}

proof fn nothing_else_saves(document: Document, changed: Document) {
  spec before = bill(document)
  spec after = bill(changed)

  require bill(document) returns _ and bill(changed) returns _
  require changed.paper == document.paper and changed.folding == document.folding
  require changed.copies == document.copies and after.sheets >= before.sheets
  require after.color_sides >= before.color_sides and after.skipped_sides <= before.skipped_sides

  claim after.yen >= before.yen

  spec per_sheet = if document.folding == :one_sided { 1 } else { 2 }
  spec paper = document.paper
  prove before.color_sides + before.mono_sides + before.skipped_sides == before.sheets * per_sheet
  prove after.color_sides + after.mono_sides + after.skipped_sides == after.sheets * per_sheet
  prove after.color_sides * paper.color_yen + after.mono_sides * paper.mono_yen
    >= before.color_sides * paper.color_yen + before.mono_sides * paper.mono_yen
}

// Whether the change would put a blank on the front cover, where there's now a page.
pub fn blanks_cover(document: Document, change: Change) -> Bool {
  spec before = as_read(impose(document), document.spine)
  spec after = as_read(impose(document.after(change)), document.after(change).spine)
  claim result == (before is [:page(_), ..] and after is [:blank(_) | :filler, ..])

  lay_out(document) is [:page(_), ..] and lay_out(document.after(change)) is [:blank(_), ..]
}
