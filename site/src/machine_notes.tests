import test_tabs { BrowserTab, css }
import ./rules/document { Change }
import ./rules/examples { booklet }
import ./visits { open_stored, order_sample }

with test_tabs

// The slip's lines about pages, which are all but the last.
fn page_lines(tab: BrowserTab) -> List<Text> {
  (labels, values) = (tab.texts(css(".notes dt")), tab.texts(css(".notes dd")))
  List.filled_by(labels.size - 1, i => "{labels[i]}: {values[i]}")
}

fn slip_of(document: Document) -> List<Text> {
  tab = open_stored(document)
  tab.visit("/")
  page_lines(tab)
}

test "the sample's slip gives the new file's color pages, on the screen and on paper" {
  tab = order_sample()
  expect page_lines(tab)[2..] == ["In color in the new file: 1-3, 5-6, 12"]
  expect tab.texts(css(".total strong")) == ["¥1,300"]

  tab.click("Mend Night Train Cats")
  tab.click("Add a blank before page 5")
  tab.click(css(".basket"))
  tab.set_printing(each(false, true))
  expect page_lines(tab) == [
    "Page order: 1-4, blank, 5-9, blank, 10",
    "In color: 1-3, 5-6, 10",
    "In color in the new file: 1-3, 6-7, 12",
  ]
  expect tab.texts(css(".total strong")) == ["¥1,100"]
  expect tab.has_text(css(".small-print"), "Make your own file match the page order")
}

test "the new file has a line only when its color pages differ" {
  covers = booklet(7, [:set_color(1, true), :set_color(7, true)])
  expect slip_of(covers) == ["Page order: 1-7, blank", "In color: 1, 7"]
  expect slip_of(covers.after(:set_back_cover(true)))
    == ["Page order: 1-6, blank, 7", "In color: 1, 7", "In color in the new file: 1, 8"]
  expect slip_of(booklet(7, [:set_back_cover(true)]))
    == ["Page order: 1-6, blank, 7", "In color: None"]
}

test "pages that are left out don't count in the new file" {
  var flyers = booklet(8, [:set_folding(:one_sided)])
  for number in [1, 3, 6, 8] { flyers.apply(:set_color(number, true)) }
  flyers.apply(:select_only([2, 3, 6, 7, 8]))
  expect slip_of(flyers)[1..] == ["In color: 3, 6, 8", "In color in the new file: 2-3, 5"]
}

test "the new file can be longer than any that's described" {
  changes: List<Change> = [
    :set_back_cover(true), :set_blanks_before(2, 1), :set_color(119, true), :set_color(120, true),
  ]
  expect slip_of(booklet(120, changes)) == [
    "Page order: 1, blank, 2-119, 3 blanks, 120",
    "In color: 119-120",
    "In color in the new file: 120, 124",
  ]
}
