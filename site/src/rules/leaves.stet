// The finished book as leaves to turn.
import ./document { Document }
import ./layout { Slot, lay_out }

// A one-sided sheet has nothing on its back.
pub data Leaf { front: Slot, back: Slot? }

pub fn leaves(document: Document) -> List<Leaf> {
  slots = lay_out(document)
  if document.folding == :one_sided { return slots.map(slot => Leaf { front: slot, back: none }) }

  List.filled_by(slots.size / 2, i => Leaf { front: slots[2 * i], back: slots[2 * i + 1] })
}

// What's in view once this many leaves have been turned, in reading order.
pub fn in_view(all: [Leaf], turned: Int) -> List<Slot> {
  var slots = List<Slot>()
  if all.get(turned - 1) is some(leaf) and leaf.back is some(back) { slots.push(back) }
  if all.get(turned) is some(leaf) { slots.push(leaf.front) }
  slots
}
