// The whole order, with each of its documents.
import icons { Icon }
import widgets/dialog
import widgets/toasts
import ./book/face { Face }
import ./editor
import ./order
import ./printing/controls { SaveButton }
import ./receipt { Receipt }
import ./rules/document { Document, max_copies }
import ./rules/layout { lay_out }
import ./rules/price { bill }
import ./slip { Slip }
import ./stepper { Stepper }
import ./words { format_of, yen }

action start_over() {
  skip if running

  if await dialog.confirm(
    "Start over?",
    detail: "This removes every document from the order.",
    accept: "Empty the order",
    decline: "Keep it",
    is_destructive: true,
  ) {
    order.clear()
  }
}

pub view Checkout() {
  <header class="row">
    <h1>"Your order"</h1>
    <button class="ghost end" on.click={start_over()}>"Start over"</button>
    <button class="primary" on.click={Window.print()}>
      <Icon name={icons.printer}/>"Print this slip"
    </button>
  </header>
  <div class="checkout">
    <div class="documents">
      for document in order.documents { <DocumentCard document={document}/> }
      <button class="large" on.click={editor.start()}>
        <Icon name={icons.plus}/>"Add a document"
      </button>
    </div>
    <Receipt documents={order.documents}/>
  </div>
}

view DocumentCard(document: Document) {
  live slots = lay_out(document)
  live title = document.title()

  fn remove() {
    toasts.show("Removed “{@title}”. Undo brings it back.")
    order.remove(document.identity())
  }

  <article class="panel document">
    <div class="cover"><Face slot={@slots.first() else :filler} document={document}/></div>
    <hgroup>
      <h2>{@title}</h2>
      <p class="format">"{format_of(document)} · {@slots.size.with_noun("page", "pages")}"</p>
    </hgroup>
    <p class="sum">
      <strong class="cost">{yen(bill(document).yen)}</strong>
      <small>{document.copies.with_noun("copy", "copies")}</small>
    </p>
    <div class="details"><Slip document={document}/><SaveButton document={document}/></div>
    <div class="actions">
      <Stepper
        label="Copies of {@title}"
        count={document.copies}
        most={max_copies}
        on.set={order.change(document.identity(), :set_copies(value))}
      />
      <span class="muted">
        if document.copies == 1 { "copy" } else { "copies" }
      </span>
      <div class="tools">
        <button aria-label="Change {@title}" on.click={editor.open(document.identity(), :paper)}>
          "Change"
        </button>
        <button class="ghost icon" aria-label="Remove {@title}" on.click={remove()}>
          <Icon name={icons.trash_2}/>
        </button>
      </div>
    </div>
  </article>
}
