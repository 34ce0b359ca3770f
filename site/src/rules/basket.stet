// The documents of an order.
import json { Json }
import ./document { Change, Document, Identity }
import ./outcomes { is_outcome }

pub type Basket { pub readonly documents: List<Document> = [], pub readonly next_id: Int = 1 }
  // An id names one document, and the next one is free.
  // allow(slow-guard): each document is added by hand, so an order has few.
  claim every later in 0..@documents.size {
    every earlier in 0..later { @documents[earlier].id < @documents[later].id }
  }
  claim every document in @documents { document.id < @next_id }

pub Basket is Json

pub fn Basket.new() -> Basket { Basket {} }

// Starts a document, and returns the identity that it was given.
pub fn Basket.add(edit self, stamp: Str, setup: [Change]) -> Identity {
  claim result.id == old @next_id and result.stamp == stamp
  claim @documents == old @documents + [Document(result, setup)]
  claim @next_id == old @next_id + 1

  identity = Identity { id: @next_id, stamp }
  @documents.push(Document(identity, setup))
  @next_id += 1
  identity
}

// The document may have gone, if another tab removed it.
pub fn Basket.apply(edit self, identity: Identity, change: Change) {
  spec were = old @documents
  claim @documents.size == were.size and @next_id == old @next_id
  claim every i, document in @documents {
    if is_named(were[i], identity) {
      is_outcome(change, were[i], document)
    } else {
      document == were[i]
    }
  }

  if edit @documents.first_where(it => it.identity() == identity) is some(document) {
    document.apply(change)
  }
}

pub fn Basket.remove(edit self, identity: Identity) {
  claim @documents == (old @documents).filter(document => not is_named(document, identity))
  claim @next_id == old @next_id

  @documents.retain(document => document.identity() != identity)
}

spec fn is_named(document: Document, identity: Identity) -> Bool {
  document.id == identity.id and document.stamp == identity.stamp
}

pub fn Basket.clear(edit self) {
  claim @documents.is_empty() and @next_id == old @next_id

  @documents.clear()
}

// Brings back another version's documents, unless the basket has changed since it was `shown`.
// `next_id` doesn't go back with them, since Redo can bring back the documents that had those ids.
pub fn Basket.restore(edit self, version: Basket, shown: Basket) -> Bool {
  claim result == (old self == shown)
  claim if result { @documents == version.documents } else { self == old self }
  claim @next_id >= old @next_id

  if self != shown { return false }
  self = Basket { ..version, next_id: max(@next_id, version.next_id) }
  true
}
