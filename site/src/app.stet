// The frame round every screen.
import calls { CallError }
import icons { Icon }
import widgets/dialog
import widgets/toasts
import ./checkout { Checkout }
import ./editor { Editor, Step }
import ./notice { Warning }
import ./order
import ./printing/controls { SavingDialog }
import ./printing/darkroom
import ./welcome { Welcome }
import ./words { yen }

// Only a print file that was finished is ever downloaded.
claim before Files.download(file) { darkroom.make_file returned file }

view Kiosk(children: view()) {
  // The focus comes here when the control that had it goes.
  <div class="kiosk" tabindex="-1">
    <header id="top" class="top">
      <a class="logo" href="/">
        <img src="/icon.svg" alt="" width="40" height="40"/><span>"Konbini Print"</span>
      </a>
      <button
        class="ghost icon"
        aria-label="Undo"
        disabled={not order.can_undo}
        on.click={order.go_back()}
      >
        <Icon name={icons.undo_2}/>
      </button>
      <button
        class="ghost icon"
        aria-label="Redo"
        disabled={not order.can_redo}
        on.click={order.go_forward()}
      >
        <Icon name={icons.redo_2}/>
      </button>
      if not order.documents.is_empty() {
        <a class="button basket" href="/">
          <Icon name={icons.receipt_japanese_yen}/>"Order {yen(order.yen)}"
        </a>
      }
    </header>
    if order.is_unreadable {
      <Warning
        class="unreadable"
        role="alert"
        text="Your saved order couldn't be read, so this is a new one."
      />
    }
    children()
    <toasts.ToastList/>
    <dialog.ConfirmDialog/>
    <SavingDialog/>
  </div>
}

// Every screen is at one path, so that a host that only serves files can reload any of them.
view Home(document: Int? = none, step: Step = :paper) at "/" in Kiosk {
  task show_top {
    restart on document, step

    Window.scroll_into_view("top")
  }

  if document is some(id) {
    <Editor id={id} step={step} key={id}/>
  } else {
    <title>"Konbini Print"</title>
    <main class="screen">
      if order.documents.is_empty() { <Welcome/> } else { <Checkout/> }
    </main>
  }
}

view Lost(_error: CallError) at else in Kiosk {
  <title>"Not found · Konbini Print"</title>
  <main class="screen">
    <div class="empty">
      <h1>"There's nothing at this address."</h1><a class="button" href="/">"Go to your order"</a>
    </div>
  </main>
}
