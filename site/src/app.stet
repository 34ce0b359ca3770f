// The frame round every screen.
import calls { CallError }
import icons { Icon }
import widgets/dialog
import widgets/toasts
import ./checkout { Checkout }
import ./editor
import ./order
import ./welcome { Welcome }
import ./words { yen }

pub view Kiosk(children: view()) {
  <div class="kiosk">
    <header id="top" class="top">
      <a class="logo" href="/">
        <img src="/icon.svg" alt="" width="40" height="40"/><span>"Konbini Print"</span>
      </a>
      <button
        class="ghost icon"
        aria-label="Undo"
        disabled={not order.can_undo}
        on.click={order.go_back()}
      >
        <Icon name={icons.undo_2}/>
      </button>
      <button
        class="ghost icon"
        aria-label="Redo"
        disabled={not order.can_redo}
        on.click={order.go_forward()}
      >
        <Icon name={icons.redo_2}/>
      </button>
      if not order.documents.is_empty() {
        <a class="button basket" href="/">
          <Icon name={icons.receipt_japanese_yen}/>"Order {yen(order.yen)}"
        </a>
      }
    </header>
    children()
    <toasts.ToastList/>
    <dialog.ConfirmDialog/>
  </div>
}

view Home() at "/" in Kiosk {
  <title>"Konbini Print"</title>
  <main class="screen">
    if order.documents.is_empty() { <Welcome/> } else { <Checkout/> }
  </main>
}

view Lost(_error: CallError) at else in Kiosk {
  <title>"Not found · Konbini Print"</title>
  <main class="screen">
    <div class="empty">
      <h1>"There's nothing at this address."</h1><a class="button" href="/">"Go to your order"</a>
    </div>
  </main>
}
