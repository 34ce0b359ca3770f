// Proves that "Move the blanks for me" does its job.
import ./document { Document }
import ./layout { Slot, as_placed, lay_out }
import ./outcomes { begins_whole_picture, ends_in_picture }
import ./pages { Page, is_aligned, room_for }
import ./paper { Folding }
import ./pictures { is_seen_whole }

// Afterwards the halves of every picture face each other, if both are printed on two-sided sheets.
pub proof fn every_picture_is_joined(document: Document, i: Int) {
  require document.folding != :one_sided and begins_whole_picture(document.pages.all, i)
  claim is_seen_whole(document.after(:join_pictures), i + 1)

  aligned_picture_is_whole(document.after(:join_pictures), i)
}

proof fn aligned_picture_is_whole(document: Document, i: Int) {
  spec all = document.pages.all

  require document.folding != :one_sided and begins_whole_picture(all, i)
  require is_aligned(all, i) and all[i + 1].blanks_before == 0
  require not (document.has_back_cover and ends_in_picture(all))

  claim is_seen_whole(document, i + 1)

  spec earlier = all[..i].filter(page => page.is_selected)
  spec later = all[i + 2..].filter(page => page.is_selected)
  spec placed = as_placed(document.pages.selected(), document.folding)
  spec at = room_for(all[..i]) + all[i].blanks_before
  prove all == all[..i] + [all[i], all[i + 1]] + all[i + 2..]
  prove document.pages.selected() == earlier + [all[i], all[i + 1]] + later
  takes_its_room(all[..i], document.folding)
  takes_its_room(all[i + 2..], document.folding)
  prove placed
    == as_placed(earlier, document.folding)
      + as_placed([all[i], all[i + 1]], document.folding)
      + as_placed(later, document.folding)
  prove placed[at] == :page(all[i]) and placed[at + 1] == :page(all[i + 1])
  prove if document.has_back_cover { at + 2 < placed.size }
  prove lay_out(document)[at] == placed[at] and lay_out(document)[at + 1] == placed[at + 1]
}

proof fn takes_its_room(pages: [Page], folding: Folding) {
  require folding != :one_sided
  claim as_placed(pages.filter(page => page.is_selected), folding).size == room_for(pages)

  if pages.size > 0 { takes_its_room(pages[..pages.size - 1], folding) }
}
