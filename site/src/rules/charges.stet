// The lines of an order's receipt.
import fields
import ./document { Document, Identity }
import ./price { bill, total_yen }

// `sides` counts the sides of all the copies.
pub data Charge { document: Identity, title: Text, kind: Text, sides: Int, rate: Int, yen: Int }
pub Charge is fields.Fields

pub fn charges(documents: [Document]) -> List<Charge> {
  claim result.sum(charge => charge.yen) == total_yen(documents)
  claim every charge in result { charge.yen == charge.sides * charge.rate }
  claim every charge in result { documents.any(document => is_true_of(charge, document)) }

  var all = List<Charge>()
  for document in documents { all.append(charges_for(document)) }

  all
}

fn charges_for(document: Document) -> List<Charge> {
  claim result.sum(charge => charge.yen) == bill(document).yen
  claim every charge in result { charge.yen == charge.sides * charge.rate }
  claim every charge in result { is_true_of(charge, document) }

  cost = bill(document)
  both: List<Charge> = [
    charge(document, "color", cost.color_sides, document.paper.color_yen),
    charge(document, "B&W", cost.mono_sides, document.paper.mono_yen),
  ]

  both.filter(it => it.sides != 0)
}

// A line has all of one document's sides in one ink, at that ink's price.
spec fn is_true_of(charge: Charge, document: Document) -> Bool {
  (cost, paper) = (bill(document), document.paper)
  color = ("{paper.label} color", cost.color_sides * document.copies, paper.color_yen)
  mono = ("{paper.label} B&W", cost.mono_sides * document.copies, paper.mono_yen)
  line = (charge.kind, charge.sides, charge.rate)
  charge.document == document.identity()
    and charge.title == document.title()
    and (line == color or line == mono)
}

fn charge(document: Document, ink: Str, sides_per_copy: Int, rate: Int) -> Charge {
  sides = sides_per_copy * document.copies
  Charge {
    document: document.identity(),
    title: document.title(),
    kind: "{document.paper.label} {ink}",
    sides,
    rate,
    yen: sides * rate,
  }
}
