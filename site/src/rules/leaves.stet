// The finished book as leaves to turn.
import ./document { Document }
import ./folded { as_read }
import ./layout { Slot, lay_out }
import ./sheets { impose }

// A one-sided sheet has nothing on its back.
pub data Leaf { front: Slot, back: Slot? }

// A reader meets a leaf's front, and then its back.
spec fn faces(leaf: Leaf) -> [Slot] {
  if leaf.back is some(back) { [leaf.front, back] } else { [leaf.front] }
}

pub fn leaves(document: Document) -> List<Leaf> {
  // The leaves read just as the printed sheets will, once they're folded.
  claim result.flat_map(faces) == as_read(impose(document), document.spine)
  claim every leaf in result { (leaf.back is none) == (document.folding == :one_sided) }

  slots = lay_out(document)
  if document.folding == :one_sided { single_leaves(slots) } else { double_leaves(slots) }
}

fn single_leaves(slots: [Slot]) -> List<Leaf> {
  claim result.flat_map(faces) == slots

  slots.map(slot => Leaf { front: slot, back: none })
}

fn double_leaves(slots: [Slot]) -> List<Leaf> {
  require slots.size % 2 == 0
  claim result.flat_map(faces) == slots

  all = List.filled_by(slots.size / 2, i => Leaf { front: slots[2 * i], back: slots[2 * i + 1] })
  prove every n in 0..=all.size { all[..n].flat_map(faces) == slots[..2 * n] }
  all
}

// What's in view once this many leaves have been turned, in reading order.
pub fn in_view(all: [Leaf], turned: Int) -> List<Slot> {
  require turned >= 0
  claim never panics

  var slots = List<Slot>()
  if all.get(turned - 1) is some(leaf) and leaf.back is some(back) { slots.push(back) }
  if all.get(turned) is some(leaf) { slots.push(leaf.front) }
  slots
}

// Turning from cover to cover shows each page of the book once, and in order: the front cover by
// itself, and then two at a time. One-sided sheets show one at a time.
pub proof fn each_turn_shows_the_next_pages(document: Document, turned: Int) {
  spec all = leaves(document)
  spec slots = lay_out(document)

  require 0 <= turned <= all.size

  claim in_view(all, turned)
    == if document.folding == :one_sided {
      slots[turned..min(turned + 1, slots.size)]
    } else {
      slots[max(0, 2 * turned - 1)..min(2 * turned + 1, slots.size)]
    }
}
