// Finds the two-page pictures whose halves won't face each other in the finished book.
import ./document { Document }
import ./layout { Slot, lay_out, no_page_is_repeated }
import ./leaves { each_turn_shows_the_next_pages, in_view, leaves }
import ./pages { Page, PageNumber }

pub type Cause = page_turn | blank_between | left_out(PageNumber) | one_sided

// A picture is known by its first page.
pub data Split { key first: PageNumber, cause: Cause }

pub fn Split.has(self, slot: Slot) -> Bool {
  slot.number() is some(number) and @first <= number <= @first + 1
}

// The front cover is at position 0 and faces nothing, so an open book shows an odd position and the
// one after it.
pub spec fn is_seen_whole(document: Document, first: Int) -> Bool {
  slots = lay_out(document)
  document.folding != :one_sided and any at in 0..slots.size - 1 {
    at % 2 == 1 and holds(slots[at], first) and holds(slots[at + 1], first + 1)
  }
}

spec fn holds(slot: Slot, number: Int) -> Bool { slot is :page(page) and page.number == number }

// The warnings agree with the book that's drawn: a picture is whole just when some turn shows it.
pub proof fn a_whole_picture_is_in_view(document: Document, first: Int) {
  spec all = leaves(document)
  claim is_seen_whole(document, first)
    == any turned in 0..=all.size { is_picture(in_view(all, turned), first) }

  spec slots = lay_out(document)
  prove every turned in 0..=all.size {
    if is_picture(in_view(all, turned), first) { is_seen_whole(document, first) }
  } by {
    each_turn_shows_the_next_pages(document, turned)
  }

  prove every at in 0..slots.size - 1 {
    if document.folding != :one_sided
        and at % 2 == 1
        and holds(slots[at], first)
        and holds(slots[at + 1], first + 1) {
      is_picture(in_view(all, (at + 1) / 2), first)
    }
  } by {
    each_turn_shows_the_next_pages(document, (at + 1) / 2)
  }
}

spec fn is_picture(slots: [Slot], first: Int) -> Bool {
  slots.size == 2 and holds(slots[0], first) and holds(slots[1], first + 1)
}

// A picture that's left out altogether isn't split.
pub fn splits(document: Document) -> List<Split> {
  spec all = document.pages.all
  claim every split in result { not is_seen_whole(document, split.first) }
  claim every split in result {
    split.first < all.size and all[split.first - 1].half == :first
  }

  claim every i in 1..all.size {
    if all[i].half == :second and (all[i - 1].is_selected or all[i].is_selected) {
      is_seen_whole(document, i) or result.any(split => split.first == i)
    }
  }

  claim every split in result {
    all[split.first - 1].is_selected or all[split.first].is_selected
  }

  claim every i in 1..result.size { result[i - 1].first < result[i].first }
  claim every split in result {
    is_cause(split.cause, document, all[split.first - 1], all[split.first])
  }

  slots = lay_out(document)
  broken = document.pages.all.filter(page => {
    is_printed_picture(document, page)
      and (document.folding == :one_sided or not faces_next(slots, page.number))
  })

  broken.map(page => Split { first: page.number, cause: cause(document, slots, page) })
}

spec fn is_cause(reason: Cause, document: Document, first: Page, second: Page) -> Bool {
  slots = lay_out(document)
  is_printed = first.is_selected and second.is_selected
  are_neighbors = any at in 1..slots.size {
    slots[at - 1] == :page(first) and slots[at] == :page(second)
  }

  match reason {
    :left_out(number) => any half in [first, second] {
      half.number == number and not half.is_selected
    }
    :one_sided => is_printed and document.folding == :one_sided
    :page_turn => is_printed and document.folding != :one_sided and are_neighbors
    :blank_between => is_printed and document.folding != :one_sided and not are_neighbors
  }
}

fn is_printed_picture(document: Document, first: Page) -> Bool {
  first.half == :first and (first.is_selected or document.pages.all[first.number].is_selected)
}

fn faces_next(slots: [Slot], number: Int) -> Bool {
  claim result == any at in 0..slots.size - 1 {
    at % 2 == 1 and holds(slots[at], number) and holds(slots[at + 1], number + 1)
  }

  for at in 1..slots.size - 1 by 2 {
    if slots[at].number() == number and slots[at + 1].number() == number + 1 { return true }
  }

  false
}

fn cause(document: Document, slots: [Slot], first: Page) -> Cause {
  proved require slots == lay_out(document)
  proved require first.half == :first and document.pages.all.has(first)
  claim is_cause(result, document, first, document.pages.all[first.number])

  second = document.pages.all[first.number]
  if not first.is_selected { return :left_out(first.number) }
  if not second.is_selected { return :left_out(second.number) }
  if document.folding == :one_sided { return :one_sided }

  at = slots.find(:page(first)) else panic("a selected page has no slot")
  prove every later in at + 1..slots.size { slots[later] != :page(first) } by {
    no_page_is_repeated(document, first, at, later)
  }

  if slots[at + 1] == :page(second) { :page_turn } else { :blank_between }
}
