// The order, which is saved in the browser. Every change goes through here, so that it can be
// undone.
import json { Json }
import storage
import extra/undo
import widgets/toasts
import ./rules/document { Change, Document, apply_to }
import ./rules/price { total_yen }

data Saved { documents: List<Document> = [], next_id: Int = 1 }
Saved is Json

// After another tab has changed the order, Undo would erase that tab's work.
live store = storage.slot("order", Saved {}, on.outside_change: @history.clear())
var history = undo.History<List<Document>>.new(max_steps: 200)

pub live documents = @store.value.documents
pub live yen = total_yen(@documents)
pub live can_undo = @history.can_undo()
pub live can_redo = @history.can_redo()

// An id names one document, and is never handed out again, since Undo can bring its document back.
tested claim every i in 1..@documents.size { @documents[i - 1].id < @documents[i].id }
tested claim every document in @documents { document.id < @store.value.next_id }

// Returns the id that the document was given.
pub fn add(document: Document) -> Int {
  save(saved => {
    saved.documents.push(Document { ..document, id: saved.next_id })
    saved.next_id += 1
  })

  @store.value.next_id - 1
}

pub fn change(id: Int, wanted: Change) { save(saved => apply_to(edit saved.documents, id, wanted)) }

pub fn remove(id: Int) {
  save(saved => saved.documents.retain(document => document.id != id))
}

pub fn clear() { save(saved => saved.documents.clear()) }

pub fn go_back() {
  var earlier = copy @documents
  if @history.undo(edit earlier) { restore(earlier) }
}

pub fn go_forward() {
  var later = copy @documents
  if @history.redo(edit later) { restore(later) }
}

// Makes a change as one step. A frozen tab doesn't hear of another's save, so here and in `restore`
// what's saved may be newer than what's shown.
fn save(make_change: pure fn(edit Saved)) {
  shown = copy @store.value
  before = @store.change(saved => {
    found = copy saved
    make_change(edit saved)
    found
  })

  if before != shown { @history.clear() }
  if before != @store.value { @history.record(before.documents) }
}

fn restore(version: List<Document>) {
  shown = copy @store.value
  is_restored = @store.change(saved => {
    if saved != shown { return false }
    saved.documents = copy version
    true
  })

  if not is_restored {
    @history.clear()
    toasts.show("The order was changed in another tab, so this is how it stands now.")
  }
}
