import json
import test_tabs { BrowserTab, css, open_tab, wait }
import ../helpers/bitmaps { Color, png }
import ../helpers/downloads { has_changed, is_saved, last_file, save, sides_of, status }
import ../helpers/examples { booklet, card, class_notes, mended_sample, sample_zine, skipping }
import ../helpers/scans { drop_and_order, order_with, scan, scans, turned_photo }
import ../helpers/visits {
  choose, enter, go_to, open_order, order_sample, sample_copies, saved_by, skip_switch,
}
import ../rules/document { Change }

with test_tabs

test "with no images nothing is saved, and a button leads to the Pages step" {
  tab = order_sample()
  save(tab)
  expect tab.has_text(css("dialog"), "There's no image that opens for pages 1-10.")
  tab.click("Go to Pages")
  expect tab.address() == "/?document=1&step=pages" and tab.downloads() == []
}

test "pages whose images are missing or won't open are named together, and can be left out" {
  set_time_limit(120s)
  var images = scans(7)
  images[2] = "These are my notes.".bytes.list()
  tab = order_with(sample_zine(), images)
  save(tab)
  expect tab.has_text(css("dialog"), "for pages 3, 8-10.") and tab.downloads() == []
  tab.click("Go to Pages")
  for page in [3, 8, 9, 10] { tab.click("Print page {page}") }
  tab.click(css(".basket"))
  save(tab)
  expect sides_of(last_file(tab)) == ["1 7", "_ 2", "4 _", "6 5"]
}

test "an image that's cut short or empty doesn't count as opening" {
  whole = scan(2)
  broken = each(
    whole[..0].list(),
    whole[..whole.size / 2].list(),
    turned_photo[..turned_photo.size - 6].list(),
  )
  tab = order_with(booklet(2), [scan(1), broken])
  save(tab)
  expect tab.has_text(css("dialog"), "for page 2.")
  tab.click("Close")
  expect tab.address() == "/" and tab.downloads() == []
}

test "with no pages selected, there's nothing to save" {
  is_selected = each(true, false)
  tab = open_order([booklet(1, [:set_selected(1, is_selected)])])
  expect tab.is_enabled("Save the print file") == is_selected
}

// Page 2 is at 148 dpi on B4, and page 3 at 162.
fn save_coarse(changes: [Change]) -> BrowserTab {
  tab = order_with(booklet(4, changes), [
    scan(1), scan(2, 1000, 1412), scan(3, 1100, 1553), scan(4),
  ])
  save(tab)
  tab
}

test "a page under 150 dpi is named, and it's saved only after a yes" {
  set_time_limit(120s)
  tab = save_coarse([])
  expect tab.has_text(
    css("dialog"),
    "page 2 would print at under 150 dpi, which is likely to be blurry",
  )
  tab.press("escape")
  wait(1s)
  save(tab)
  tab.click("Don't save")
  wait(1s)
  expect tab.downloads() == []

  save(tab)
  tab.click("Save anyway")
  wait(1s)
  expect tab.downloads().size == 1 and sides_of(last_file(tab)) == ["1 4", "3 2"]
}

test "larger paper makes more pages blurry" {
  set_time_limit(120s)
  expect save_coarse([:set_paper(:a3)]).has_text(css("dialog"), "pages 2-3 would print")
}

test "nothing is asked on smaller paper, or about a page that's left out" {
  set_time_limit(120s)
  tab = save_coarse([each(Change.set_paper(:a4), Change.set_selected(2, false))])
  expect not tab.is_visible(css("dialog")) and tab.downloads().size == 1
}

test "a missing image is reported in place of a blurry one" {
  tab = order_with(booklet(2), [scan(1, 100, 141)])
  save(tab)
  expect tab.has_text(css("dialog"), "no image that opens for page 2.")
  tab.click("Close")
  expect not tab.is_visible(css("dialog")) and tab.downloads() == []
}

// Starts to save four small pages on one-sided sheets, and stops the clock when one is done.
fn save_partway() -> BrowserTab {
  tab = order_with(booklet(4, [:set_folding(:one_sided), :set_paper(:b5)]), scans(4, 1100, 100))
  tab.click("Save the print file")
  expect tab.texts(css("dialog label")) == ["0 of 4 sides done"]
  wait(15ms)
  expect tab.texts(css("dialog label")) == ["1 of 4 sides done"]
  tab
}

test "the count of sides rises, and nothing is downloaded until they're all done" {
  tab = save_partway()
  for done in 2..=3 {
    wait(10ms)
    expect tab.texts(css("dialog label")) == ["{done} of 4 sides done"] and tab.downloads() == []
  }

  wait(10ms)
  expect not tab.is_visible(css("dialog")) and sides_of(last_file(tab)) == ["1", "2", "3", "4"]
}

test "canceling downloads nothing, and the button works again" {
  tab = save_partway()
  if each(true, false) { tab.click("Cancel") } else { tab.press("escape") }
  wait(1s)
  expect not tab.is_visible(css("dialog")) and tab.downloads() == []
  expect tab.is_focused("Save the print file") and status(tab) == ""
  save(tab)
  expect tab.downloads().size == 1 and sides_of(last_file(tab)) == ["1", "2", "3", "4"]
}

test "the file is of the document as it stood, whatever another tab does meanwhile" {
  tab = save_partway()
  var theirs = saved_by(tab)
  zine = theirs.documents[0].identity()
  theirs.apply(zine, :rename("Later"))
  if each(true, false) { theirs.apply(zine, :select_only([1, 4])) } else { theirs.remove(zine) }
  tab.store(:local, "order", json.encode(theirs))
  wait(1s)
  expect tab.downloads().map(file => file.name) == ["Untitled.pdf"]
  expect sides_of(last_file(tab)) == ["1", "2", "3", "4"] and saved_by(tab) == theirs
  expect status(tab) == if theirs.documents.is_empty() { "" } else { has_changed }
}

test "saving can still be canceled after going back to another screen" {
  tab = save_partway()
  tab.back()
  tab.click("Cancel")
  wait(1s)
  expect tab.address() == "/?document=1&step=pages" and tab.downloads() == []
}

test "the document says that it's saved until the file would differ" {
  set_time_limit(120s)
  tab = order_with(mended_sample(), scans(10))
  expect status(tab) == ""
  save(tab)
  expect status(tab) == is_saved

  enter(tab, sample_copies, "8")
  tab.click("Change Night Train Cats")
  go_to(tab, "Pages")
  enter(tab, "Title", "Owls")
  tab.click(css(".basket"))
  expect status(tab) == is_saved

  tab.click("Change Owls")
  go_to(tab, "Color")
  tab.click("Page 4 in color")
  tab.click(css(".basket"))
  expect status(tab) == has_changed
  tab.click("Undo")
  expect status(tab) == is_saved

  tab.click("Change Owls")
  go_to(tab, "Pages")
  drop_and_order(tab, scans(10, 1100, 100))
  expect status(tab) == has_changed
  save(tab)
  expect status(tab) == is_saved
  expect tab.downloads().map(file => file.name) == ["Night Train Cats.pdf", "Owls.pdf"]

  tab.click("Add a document")
  go_to(tab, "Pages")
  drop_and_order(tab, scans(2, 1100, 100))
  expect tab.count(css(".document")) == 2 and tab.has_text(css(".document:first-child"), is_saved)
  expect status(tab) == is_saved
}

test "another tab's changes count, and the warning is on the printed slip too" {
  tab = order_with(booklet(2), scans(2, 1100, 100))
  save(tab)
  other = open_tab("/?document=1")
  choose(other, "A4 paper")
  tab.set_printing(true)
  expect status(tab) == has_changed and not tab.is_visible("Save the print file")
  tab.set_printing(false)
  other.click("Undo")
  expect status(tab) == is_saved
}

test "a save that's refused leaves the warning, and a reload forgets it" {
  tab = order_with(booklet(2), scans(2, 1100, 100))
  save(tab)
  tab.click("Change Untitled")
  go_to(tab, "Pages")
  tab.click("Remove my images")
  tab.click(css(".basket"))
  save(tab)
  tab.click("Close")
  expect status(tab) == has_changed and tab.downloads().size == 1
  tab.resize(360, 640)
  expect not tab.overflows_horizontally(css("html"))
  tab.reload()
  expect status(tab) == ""
}

test "saving changes nothing in the order, and is no step to undo" {
  tab = order_with(booklet(2), scans(2, 1100, 100))
  for copies in ["2", "3"] { enter(tab, "Copies of Untitled", copies) }
  tab.click("Undo")
  before = saved_by(tab)
  save(tab)
  expect status(tab) == is_saved and saved_by(tab) == before and tab.is_enabled("Redo")
  tab.click("Undo")
  expect tab.value("Copies of Untitled") == "1" and tab.is_disabled("Undo")
}

// Presses the first document's switch, and comes back to the order.
fn flip_switch(tab: BrowserTab) {
  tab.click(css(".document:first-child .tools button:first-child"))
  go_to(tab, "Sheets")
  tab.click(skip_switch)
  tab.click(css(".basket"))
}

fn saved_sides(tab: BrowserTab) -> List<Text> {
  save(tab)
  sides_of(last_file(tab))
}

test "a skipped side is left out of the file" {
  set_time_limit(120s)
  (document, whole) = each((class_notes(), "1, 2, 3, _"), (card(), "1 2, _ _"))
  tab = order_with(document, scans(document.pages.count(), 1200, 100))
  expect saved_sides(tab).join(", ") == whole
  flip_switch(tab)
  expect saved_sides(tab).join(", ") == whole.cut_last(',').0
}

test "taking the offer to skip a side leaves a file of one side" {
  tab = order_with(skipping(booklet(2)), scans(2, 1100, 100))
  expect saved_sides(tab) == ["1 _", "_ 2"]
  tab.click("Change Untitled")
  go_to(tab, "Blanks")
  tab.click(css(".offer"))
  tab.click(css(".basket"))
  expect saved_sides(tab) == ["1 2"] and tab.texts(css(".total strong")) == ["¥10"]
}

test "a page whose image is all white isn't skipped" {
  white = png(1200, 100, [Color { red: 255, green: 255, blue: 255 }])
  document = skipping(booklet(4, [:set_folding(:two_sided), :set_paper(:a4)]))
  tab = order_with(document, scans(3, 1200, 100) + [white])
  expect saved_sides(tab).size == 4 and tab.texts(css(".total strong")) == ["¥40"]
  tab.click("Change Untitled")
  go_to(tab, "Pages")
  tab.click("Print page 4")
  tab.click(css(".basket"))
  expect saved_sides(tab) == ["1", "2", "3"] and tab.texts(css(".total strong")) == ["¥30"]
  tab.click("Change Untitled")
  choose(tab, "Flat, one-sided")
  tab.click(css(".basket"))
  expect tab.texts(css(".total strong")) == ["¥30"] and status(tab) == is_saved
}

test "with no blank side, the switch changes neither the price nor the file" {
  set_time_limit(120s)
  tab = order_with(mended_sample(), scans(10, 1100, 100))
  save(tab)
  flip_switch(tab)
  expect status(tab) == is_saved and tab.texts(css(".total strong")) == ["¥1,100"]
  tab.visit("/?document=1&step=sheets")
  expect tab.is_checked(skip_switch) and not tab.screen().contains("Skipped")
}

test "skipping a side brings the warning until it's undone, and lasts for just its document" {
  set_time_limit(120s)
  tab = order_with(class_notes(), scans(3, 1200, 100))
  save(tab)
  tab.click("Add a document")
  tab.click(css(".basket"))
  flip_switch(tab)
  expect status(tab) == has_changed
  tab.click("Undo")
  expect status(tab) == is_saved and tab.texts(css(".cost")) == ["¥2,400", "¥40"]
  tab.click("Redo")
  tab.reload()
  expect tab.texts(css(".cost")) == ["¥2,100", "¥40"]
  for id in [1, 2] {
    tab.visit("/?document={id}&step=sheets")
    expect tab.is_checked(skip_switch) == (id == 1)
  }
}

test "the longest file that skips a side counts just the sides that it has" {
  set_time_limit(120s)
  changes: List<Change> = [
    :set_folding(:two_sided), :set_paper(:a3), :set_color(119, true), :set_copies(99),
  ]
  tab = order_with(booklet(119, changes), List.filled(119, scan(1, 1700, 10)))
  expect tab.texts(css(".total")) == ["Total for 5,940 sheets ¥125,730"]
  flip_switch(tab)
  expect tab.texts(css(".total")) == ["Total for 5,940 sheets ¥124,740"]
  expect tab.texts(css(".settings dd"))[1] == "119"

  tab.click("Save the print file")
  expect tab.texts(css("dialog label")) == ["0 of 119 sides done"]
  wait(5s)
  file = last_file(tab)
  expect file.size == 119 and file.all(side => side.prints.size == 1)
  expect file.find_where(side => side.prints[0].channels == 3) == 118
}
