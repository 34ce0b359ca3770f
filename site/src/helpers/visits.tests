// Opens the page with an order in it, and does what many tests do there.
import json { Json }
import test_tabs { BrowserTab, css, open_tab, role }
import ../rules/basket { Basket }
import ../rules/document { Document }

// Opens the sample at its first step.
pub fn open_sample() -> BrowserTab {
  tab = open_tab("/")
  tab.click("Try the sample")
  tab
}

// Opens an order that has just the sample in it.
pub fn order_sample() -> BrowserTab {
  tab = open_sample()
  tab.click(css(".basket"))
  tab
}

// Starts a B4 booklet with its spine on the right, and stays at the step for its pages.
pub fn open_new(page_count: Int) -> BrowserTab {
  tab = open_tab("/")
  tab.click("Start a document")
  go_to(tab, "Pages")
  enter(tab, "Pages in the file", "{page_count}")
  tab
}

// Opens a saved order's only document at its first step.
pub fn open_stored(document: Document) -> BrowserTab { open_order([document], "/?document=1") }

pub fn open_order(documents: [Document], address: Str = "/") -> BrowserTab {
  tab = open_tab(address)
  tab.store(:local, "order", as_saved(documents))
  tab.reload()
  tab
}

data SavedOrder { documents: List<Document>, next_id: Int }
SavedOrder is Json

// What the browser keeps for an order of these documents, which get the ids 1, 2 and so on.
pub fn as_saved(documents: [Document]) -> Text {
  numbered = List.filled_by(documents.size, i => Document { ..documents[i], id: i + 1 })
  json.encode(SavedOrder { documents: numbered, next_id: numbered.size + 1 })
}

pub fn saved_by(tab: BrowserTab) -> Basket {
  json.try_decode<Basket>(tab.stored(:local, "order") else "") else panic("no order is saved")
}

pub fn enter(tab: BrowserTab, field: Str, text: Str) {
  tab.type(field, text)
  tab.press("enter")
}

pub fn go_to(tab: BrowserTab, step: Str) { tab.click(css(".step-name", text: step)) }

pub fn choose(tab: BrowserTab, title: Str) { tab.click(css(".choice strong", text: title)) }

pub fn start_over(tab: BrowserTab) {
  tab.click("Start over")
  tab.click(role(:button, "Empty the order"))
}

// The labels of two controls.
pub const sample_copies = "Copies of Night Train Cats"
pub const skip_switch = "Skip blank sides in the print file"

// Drags across the book.
pub fn swipe(tab: BrowserTab, from: F64, to: F64) {
  tab.point_at(css(".stage"), from, 100.0)
  tab.pointer_down()
  tab.point_at(css(".stage"), to, 100.0)
  tab.pointer_up()
}

// The sheets, the blanks, the split pictures and the price.
pub fn meter(tab: BrowserTab) -> List<Text> { tab.texts(css(".meter dd")) }
