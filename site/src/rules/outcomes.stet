// What each change does to a document, and so also all that it leaves alone. `Document.apply` is
// judged against this, so it shares no code with it.
import ./document { Change, Document }
import ./pages { Half, Page }

pub spec fn is_outcome(change: Change, before: Document, after: Document) -> Bool {
  opaque

  // The document that has the new pages, and nothing else that's new.
  repaged = Document { ..before, pages: after.pages }
  (were, are) = (before.pages.all, after.pages.all)

  match change {
    :rename(name) => after == Document { ..before, name }
    :set_paper(paper) => after == Document { ..before, paper }
    :set_folding(folding) => after == Document { ..before, folding }
    :set_spine(spine) => after == Document { ..before, spine }
    :set_copies(copies) => after == Document { ..before, copies }
    :set_back_cover(has_back_cover) => after == Document { ..before, has_back_cover }
    :set_skipping(skips_blank_sides) => after == Document { ..before, skips_blank_sides }
    :resize(count) => after == repaged and is_resized(were, are, count)
    :lengthen(count) => after == repaged and is_lengthened(were, are, count)
    :join_pictures => is_realigned(were, are)
      and after == Document {
        ..repaged,
        has_back_cover: before.has_back_cover and not ends_in_picture(were),
      }
    else => after == repaged and are == were.map(page => marked(page, change, were.size))
  }
}

// A page that the change doesn't name stays as it was.
spec fn marked(page: Page, change: Change, page_count: Int) -> Page {
  match change {
    :select_only(numbers) => Page { ..page, is_selected: numbers.has(page.number) }
    :set_selected(number, is_selected) if number == page.number => Page { ..page, is_selected }
    :set_all_color(is_color) => Page { ..page, is_color }
    :set_color(number, is_color) if number == page.number => Page { ..page, is_color }
    :set_blanks_before(number, blanks_before) if number == page.number => Page {
      ..page,
      blanks_before,
    }
    :pair(first) if first < page_count => paired(page, first)
    :unpair(number) => unpaired(page, number)
    else => page
  }
}

// The pages that remain are as they were, unless the last has lost the other half of its picture.
// New pages have no marks.
spec fn is_resized(were: [Page], are: [Page], count: Int) -> Bool {
  are.size == count and every i, page in are {
    page == if i < were.size { unpaired(were[i], count + 1) } else { Page { number: page.number } }
  }
}

// Every page is still there with all its marks, even if the file was long enough already.
spec fn is_lengthened(were: [Page], are: [Page], count: Int) -> Bool {
  are.size == max(count, were.size) and every i, page in are {
    page == if i < were.size { were[i] } else { Page { number: page.number } }
  }
}

spec fn paired(page: Page, first: Int) -> Page {
  if page.number == first { return Page { ..page, half: Half.first } }
  if page.number == first + 1 { return Page { ..page, half: Half.second } }
  unpaired(unpaired(page, first), first + 1)
}

// The page, once the picture that has page `number` is taken apart.
spec fn unpaired(page: Page, number: Int) -> Page {
  other_half = if page.half == :first { page.number + 1 } else { page.number - 1 }
  if number == page.number or number == other_half { Page { ..page, half: none } } else { page }
}

pub spec fn ends_in_picture(all: [Page]) -> Bool {
  any i in 0..all.size {
    begins_whole_picture(all, i) and every later in i + 2..all.size { not all[later].is_selected }
  }
}

// Nothing has changed but the blanks at pictures that are printed whole. Such a picture has at most
// one blank more or fewer before it, and none between its halves.
pub spec fn is_realigned(were: [Page], are: [Page]) -> Bool {
  are.size == were.size and every i in 0..were.size { may_become(were, i, are[i]) }
}

pub spec fn may_become(were: [Page], i: Int, page: Page) -> Bool {
  require 0 <= i < were.size

  was = were[i]
  page == Page { ..was, blanks_before: page.blanks_before }
    and if begins_whole_picture(were, i) {
      -1 <= page.blanks_before - was.blanks_before <= 1
    } else if begins_whole_picture(were, i - 1) {
      page.blanks_before == 0
    } else {
      page.blanks_before == was.blanks_before
    }
}

pub spec fn begins_whole_picture(all: [Page], i: Int) -> Bool {
  0 <= i < all.size - 1 and all[i].half == :first and all[i].is_selected and all[i + 1].is_selected
}
