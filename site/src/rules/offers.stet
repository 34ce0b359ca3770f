// Looks for places where one blank more or fewer would join a picture or lower the price.
import ./document { Change, Document }
import ./pages { PageNumber, max_blanks }
import ./pictures { splits }
import ./price { bill }

// `joins` has the first page of each picture that the change would join.
pub data Offer { change: Change, joins: List<PageNumber>, extra_yen: Int }

// Every offer is tried out on the document, so whatever proposes a change needs no proof.
pub fn offers(document: Document) -> List<Offer> {
  claim every offer in result { is_honest(offer, document) }

  (split_now, yen_now) = (split_pages(document), bill(document).yen)
  var found = List<Offer>()
  for change in proposals(document) {
    changed = document.after(change)
    still_split = split_pages(changed)
    joins = split_now.filter(first => not still_split.has(first))
    extra_yen = bill(changed).yen - yen_now
    is_harmless = still_split.all(first => split_now.has(first))
    if is_harmless and (joins.size > 0 or extra_yen < 0) {
      found.push(Offer { change, joins, extra_yen })
    }
  }

  found
}

// An offer names its true price, joins what it says it does, and splits nothing else.
spec fn is_honest(offer: Offer, document: Document) -> Bool {
  changed = document.after(offer.change)
  offer.extra_yen == bill(changed).yen - bill(document).yen
    and splits(changed).all(split => not offer.joins.has(split.first))
    and splits(changed).all(split => splits(document).any(earlier => earlier.first == split.first))
}

fn split_pages(document: Document) -> List<PageNumber> {
  splits(document).map(split => split.first)
}

fn proposals(document: Document) -> List<Change> {
  var changes = List<Change>()
  for at, page in document.pages.selected() {
    if page.blanks_before > 0 {
      changes.push(:set_blanks_before(page.number, page.blanks_before - 1))
    }

    // A blank before the first page would become the front cover.
    is_cover = at == 0 and page.half != :first
    if page.blanks_before < max_blanks and not is_cover and page.half != :second {
      changes.push(:set_blanks_before(page.number, page.blanks_before + 1))
    }
  }

  if not document.has_back_cover { changes.push(:set_back_cover(true)) }
  changes.push(:join_pictures)
  changes
}

// The few offers that are worth a button. Those that join the most pictures come first, and of
// these the cheapest, the nearest to the front, and the nearest to the picture. If there's nothing
// to join, it's the one that saves the most.
pub fn shortlist(all: [Offer]) -> List<Offer> {
  claim every offer in result { all.has(offer) }

  most = all.map(offer => offer.joins.size).max() else return []
  best = all.filter(offer => offer.joins.size == most)
  cheapest = best.min_by(offer => offer.extra_yen) else return []
  var chosen: List<Offer> = [cheapest]
  single = best.filter(offer => offer.change != :join_pictures)
  if most > 0 and not single.is_empty() {
    chosen.push_unique(single[0])
    chosen.push_unique(single[single.size - 1])
  }

  chosen
}
