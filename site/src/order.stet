// The order, which is saved in the browser. Every change goes through here, so that it can be
// undone.
import page { uuid }
import storage
import extra/undo
import widgets/toasts
import ./rules/basket { Basket }
import ./rules/document { Change, Identity }
import ./rules/price { total_yen }

// After another tab has changed the order, Undo would erase that tab's work.
live store = storage.slot("order", Basket(), on.outside_change: forget_steps())
var history = undo.History<Basket>.new(max_steps: 200)

// The document whose title is being typed. Each key is saved, but together they're one step.
var being_titled: Identity? = none

pub live documents = @store.value.documents
pub live yen = total_yen(@documents)
pub live is_unreadable = @store.is_unreadable
pub live can_undo = @history.can_undo()
pub live can_redo = @history.can_redo()

pub fn add(setup: [Change]) -> Identity {
  stamp = uuid()
  save(saved => saved.add(stamp, setup))
}

pub fn change(identity: Identity, wanted: Change) {
  save(
    saved => saved.apply(identity, wanted),
    titled: if wanted is :rename(_) { identity } else { none },
  )
}

pub fn end_typing() { @being_titled = none }

pub fn remove(identity: Identity) { save(saved => saved.remove(identity)) }

pub fn clear() { save(saved => saved.clear()) }

pub fn go_back() {
  var earlier = copy @store.value
  if @history.undo(edit earlier) { restore(earlier) }
}

pub fn go_forward() {
  var later = copy @store.value
  if @history.redo(edit later) { restore(later) }
}

// Makes a change as one step. A frozen tab doesn't hear of another's save, so here and in `restore`
// what's saved may be newer than what's shown.
fn save<T: Owned>(make_change: pure fn(edit Basket) -> T, titled: Identity? = none) -> T {
  shown = copy @store.value
  (before, answer) = @store.change(saved => {
    found = copy saved
    (found, make_change(edit saved))
  })

  if before != shown { forget_steps() }
  if before != @store.value {
    if titled is none or titled != @being_titled { @history.record(before) }
    @being_titled = titled
  }

  answer
}

fn restore(version: Basket) {
  end_typing()
  shown = copy @store.value
  if not @store.change(saved => saved.restore(version, shown)) {
    forget_steps()
    toasts.show("The order was changed in another tab, so this is how it stands now.")
  }
}

fn forget_steps() {
  @history.clear()
  end_typing()
}
