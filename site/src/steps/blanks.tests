import test_tabs { BrowserTab, css }
import ../helpers/examples { FileMarks, booklet, marked_booklet, skipping }
import ../helpers/visits { choose, go_to, meter, open_new, open_sample, open_stored }
import ../rules/paper { Folding }

with test_tabs

fn book(tab: BrowserTab) -> Text { tab.texts(css(".opening .folio")).join(" ") }

fn take_offer(tab: BrowserTab, title: Str) { tab.click(css(".offer strong", text: title)) }

test "the sample's split picture is explained, and an offer joins it at the price it names" {
  tab = open_sample()
  go_to(tab, "Blanks")
  expect book(tab) == "1 2 3 4 5 6 7 8 9 filler filler 10"
  expect tab.texts(css(".broken .folio")) == ["5", "6"]
  expect tab.texts(css(".notice")) == ["Pages 5–6 are split by a page turn."]
  expect tab.texts(css(".offer")) == [
    "Put a blank before page 4 Joins pages 5–6 Save ¥200",
    "Put a blank before page 5 Joins pages 5–6 Save ¥200",
  ]
  expect tab.texts(css(".slot:has(.primary) .folio")) == ["4", "5"]

  take_offer(tab, "Put a blank before page 5")
  expect book(tab) == "1 2 3 4 blank 5 6 7 8 9 filler 10"
  expect tab.texts(css(".opening:nth-child(4) .folio")) == ["5", "6"]
  expect tab.has_text(css(".lead"), "10 pages + 1 blank + 1 filler = 12.")
  expect tab.is_visible("No pictures are split.")
  expect meter(tab) == ["3", "2", "0", "¥1,100"]
}

test "blanks are added up to three in a row, and taken away again" {
  tab = open_new(4)
  go_to(tab, "Blanks")
  for _ in 0..3 { tab.click("Add a blank before page 2") }
  expect book(tab) == "1 blank blank blank 2 3 4 filler"
  expect tab.is_disabled("Add a blank before page 2")
  for _ in 0..3 {
    tab.click(css(".opening:nth-child(2) .slot:first-child button"))
  }

  expect book(tab) == "1 2 3 4"
}

test "the fillers move inside a back cover" {
  tab = open_new(6)
  go_to(tab, "Blanks")
  expect book(tab) == "1 2 3 4 5 6 filler filler"
  tab.click("Page 6 is the back cover, so fillers go before it")
  expect book(tab) == "1 2 3 4 5 filler filler 6"
}

test "an offer owns up to needing another sheet, and to giving up the back cover" {
  tab = open_new(4)
  go_to(tab, "Pictures")
  tab.click("Link pages 3 and 4")
  go_to(tab, "Blanks")
  tab.click(css(".back-cover input"))
  expect tab.texts(css(".offer"))
    == ["Move the blanks, and do without a back cover Joins pages 3–4 +¥20"]
  tab.click(css(".offer"))
  expect book(tab) == "1 2 blank 3 4 filler filler filler"
}

test "a picture's missing half can be brought back" {
  tab = open_sample()
  go_to(tab, "Pages")
  tab.click("Print page 3")
  go_to(tab, "Blanks")
  expect tab.texts(css(".notice p")) == ["Pages 2–3 are one picture, but page 3 is left out."]
  tab.click("Print page 3 too")
  expect tab.texts(css(".notice p")) == ["Pages 5–6 are split by a page turn."]
}

test "one-sided sheets have no blanks to place" {
  tab = open_sample()
  choose(tab, "Flat, one-sided")
  go_to(tab, "Blanks")
  expect book(tab) == "1 2 3 4 5 6 7 8 9 10"
  expect tab.count(css(".desk button")) == 0
  expect tab.texts(css(".notice"))[0] == "Pages 2–3 can't face each other on one-sided sheets."
}

test "a saving says where it comes from" {
  tab = open_new(7)
  go_to(tab, "Color")
  for number in [2, 6] { tab.click("Page {number} in color") }
  go_to(tab, "Blanks")
  expect tab.texts(css(".offer")) == ["Put a blank before page 3 Needs fewer color sides Save ¥40"]
  for number in [3, 7] { tab.click("Add a blank before page {number}") }
  expect tab.texts(css(".offer")) == ["Take out a blank before page 7 Needs less paper Save ¥60"]
}

test "many splits are summed up, and one offer joins them all" {
  tab = open_new(12)
  go_to(tab, "Pictures")
  for first in [3, 5, 7, 9, 11] { tab.click("Link pages {first} and {first + 1}") }
  go_to(tab, "Blanks")
  expect tab.count(css(".notice")) == 3 and tab.is_visible("And 2 more, marked on the pages.")
  expect tab.texts(css(".offer small"))[0] == "Joins 5 pictures"
  take_offer(tab, "Put a blank before page 2")
  expect meter(tab) == ["4", "4", "0", "¥80"]
}

test "a back cover is offered when it can share a color side with the front" {
  tab = open_new(6)
  go_to(tab, "Color")
  for number in [1, 6] { tab.click("Page {number} in color") }
  go_to(tab, "Blanks")
  expect tab.texts(css(".offer"))
    == ["Make the last page the back cover Needs fewer color sides Save ¥40"]
  tab.click(css(".offer"))
  expect book(tab) == "1 2 3 4 5 filler filler 6"
  expect meter(tab)[3] == "¥80"
}

test "moving the blanks joins the pictures, and leaves the colors alone" {
  tab = open_new(10)
  go_to(tab, "Color")
  tab.click("All in color")
  tab.click("Page 4 in color")
  go_to(tab, "Pictures")
  for first in [3, 6] { tab.click("Link pages {first} and {first + 1}") }
  go_to(tab, "Blanks")
  expect tab.texts(css(".offer")) == ["Move the blanks for me Joins pages 3–4 Same price"]
  tab.click(css(".offer"))
  expect book(tab) == "1 2 blank 3 4 5 blank 6 7 8 9 10"
  expect tab.texts(css(".opening .mono .folio")) == ["4"]
}

const warning = "The front cover will be blank"

fn open_blanks(document: Document) -> BrowserTab {
  tab = open_stored(document)
  go_to(tab, "Blanks")
  tab
}

fn offers_for(document: Document) -> List<Text> { open_blanks(document).texts(css(".offer")) }

test "an offer that saves only by a skipped side says so, and needs the switch" {
  expect offers_for(booklet(2)) == []
  tab = open_blanks(skipping(booklet(2)))
  expect meter(tab)[3] == "¥20"
  expect tab.texts(css(".offer"))
    == ["Make the last page the back cover Skips a blank side Save ¥10"]
  tab.click(css(".offer"))
  expect book(tab) == "1 filler filler 2" and meter(tab)[3] == "¥10"
}

test "an offer that saves color or paper too keeps that as its reason" {
  expect offers_for(skipping(booklet(2, [:set_all_color(true)])))
    == ["Make the last page the back cover Needs fewer color sides Save ¥50"]
  expect offers_for(skipping(booklet(2, [:set_folding(:two_sided), :set_blanks_before(2, 1)])))
    == ["Take out a blank before page 2 Needs less paper Save ¥10"]
}

test "an offer that joins a picture and skips a side says both" {
  flat = booklet(3, [:set_folding(:two_sided), :pair(2), :set_blanks_before(3, 1)])
  expect offers_for(flat) == ["Take out a blank before page 3 Joins pages 2–3 Same price"]
  expect offers_for(skipping(flat))
    == ["Take out a blank before page 3 Joins pages 2–3 · Skips a blank side Save ¥10"]
}

test "an offer that fills a skipped side says what that costs" {
  expect offers_for(skipping(booklet(5, [:set_folding(:two_sided), :pair(3)])))[0]
    == "Put a blank before page 2 Joins pages 3–4 +¥10"
}

test "an offer that blanks the front cover says so" {
  expect offers_for(booklet(7, [:pair(1)]))
    == ["Put a blank before page 1 Joins pages 1–2 {warning} Same price"]
  expect offers_for(booklet(10, [:pair(1), :pair(4)]))
    == ["Move the blanks for me Joins pages 1–2 {warning} Same price"]
  expect offers_for(booklet(8, [:set_selected(1, false), :set_selected(2, false), :pair(3)]))
    == ["Put a blank before page 3 Joins pages 3–4 {warning} Same price"]
}

test "an offer says nothing of a cover that's blank already" {
  shown = offers_for(booklet(10, [:set_blanks_before(1, 2), :pair(5)]))
  expect shown[0] == "Take out a blank before page 1 Joins pages 5–6 Same price"
  expect not shown.any(offer => offer.contains(warning))
}

test "the cover's own button warns too, while it's marked as an offer" {
  tab = open_blanks(booklet(7, [:pair(1)]))
  expect tab.texts(css(".front button")) == ["Blank {warning}"]
  expect tab.attribute("Add a blank before page 1", "aria-description") == warning
  expect open_blanks(booklet(7)).texts(css(".front button")) == ["Blank"]
}

test "a missing half that would bring its blank back to the front cover says so" {
  tab = open_blanks(booklet(7, [:pair(1), :set_blanks_before(1, 1), :set_selected(1, false)]))
  expect tab.texts(css(".notice button")) == ["Print page 1 too {warning}"]
  tab.click(css(".notice button"))
  expect book(tab) == "blank 1 2 3 4 5 6 7"
}

fn has_blank_cover(tab: BrowserTab) -> Bool {
  tab.texts(css(".front .folio")) is ["blank" | "filler"]
}

type EarlyPage = Int where 1 <= it <= 6

test "whatever is suggested warns of a blank front cover just when pressing it makes one" (
  file: FileMarks,
  pairs: List<EarlyPage>,
  folding: Folding,
  has_back_cover: Bool,
) {
  set_time_limit(120s)
  var document = Document { ..marked_booklet(file), folding, has_back_cover }
  for first in pairs { document.apply(:pair(first)) }

  tab = open_blanks(document)
  was_blank = has_blank_cover(tab)
  var buttons = tab.texts(css(".advice button")).map(label => css(".advice button", text: label))
  for number in tab.texts(css(".slot:has(.primary) .folio")) {
    buttons.push("Add a blank before page {number}")
  }

  for button in buttons {
    label = tab.texts(button)[0]
    tab.click(button)
    expect label.contains(warning) == (has_blank_cover(tab) and not was_blank)
    tab.click("Undo")
  }
}
