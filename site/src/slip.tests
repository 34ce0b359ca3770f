import random
import test_tabs { BrowserTab, css }
import ./helpers/downloads { is_saved, last_file, save }
import ./helpers/examples {
  FileMarks, Marks, booklet, card, class_notes, handout, marked_booklet, mended_sample, sample_zine,
  skipping,
}
import ./helpers/scans { order_with, scans }
import ./helpers/visits { enter, open_order, order_sample }
import ./rules/document { Change }
import ./rules/paper { Folding, Paper }

with test_tabs

// The slip's lines about pages, which are all but the last.
fn page_lines(tab: BrowserTab) -> List<Text> {
  (labels, values) = (tab.texts(css(".notes dt")), tab.texts(css(".notes dd")))
  List.filled_by(labels.size - 1, i => "{labels[i]}: {values[i]}")
}

fn slip_of(document: Document) -> List<Text> { page_lines(open_order([document])) }

test "the sample's slip gives the new file's color pages, on the screen and on paper" {
  tab = order_sample()
  expect page_lines(tab)[2..] == ["In color in the new file: 1-3, 5-6, 12"]
  expect tab.texts(css(".total strong")) == ["¥1,300"]

  tab.click("Mend Night Train Cats")
  tab.click("Add a blank before page 5")
  tab.click(css(".basket"))
  tab.set_printing(each(false, true))
  expect page_lines(tab) == [
    "Page order: 1-4, blank, 5-9, blank, 10",
    "In color: 1-3, 5-6, 10",
    "In color in the new file: 1-3, 6-7, 12",
  ]
  expect tab.texts(css(".total strong")) == ["¥1,100"]
  expect tab.has_text(
    css(".small-print"),
    "Take the print file, or make your own file match the page order",
  )
}

test "the new file has a line only when its color pages differ" {
  covers = booklet(7, [:set_color(1, true), :set_color(7, true)])
  expect slip_of(covers) == ["Page order: 1-7, blank", "In color: 1, 7"]
  expect slip_of(covers.after(:set_back_cover(true)))
    == ["Page order: 1-6, blank, 7", "In color: 1, 7", "In color in the new file: 1, 8"]
  expect slip_of(booklet(7, [:set_back_cover(true)]))
    == ["Page order: 1-6, blank, 7", "In color: None"]
}

test "pages that are left out don't count in the new file" {
  var flyers = booklet(8, [:set_folding(:one_sided)])
  for number in [1, 3, 6, 8] { flyers.apply(:set_color(number, true)) }
  flyers.apply(:select_only([2, 3, 6, 7, 8]))
  expect slip_of(flyers)[1..] == ["In color: 3, 6, 8", "In color in the new file: 2-3, 5"]
}

test "the new file can be longer than any that's described" {
  changes: List<Change> = [
    :set_back_cover(true), :set_blanks_before(2, 1), :set_color(119, true), :set_color(120, true),
  ]
  expect slip_of(booklet(120, changes)) == [
    "Page order: 1, blank, 2-119, 3 blanks, 120",
    "In color: 119-120",
    "In color in the new file: 120, 124",
  ]
}

test "the longest new file has all its color pages listed, and fits a phone" {
  var document = booklet(120, [:set_all_color(true)])
  for number in 1..=120 { document.apply(:set_blanks_before(number, 3)) }
  tab = open_order([document])
  tab.resize(360, 640)
  every_fourth = List.filled_by(120, i => "{4 * i + 4}").join(", ")
  expect page_lines(tab)[1..] == ["In color: 1-120", "In color in the new file: {every_fourth}"]
  expect not tab.overflows_horizontally(css("html"))
}

// Reads a line of the slip as the customer would, with none for a blank.
fn follow(line: Str) -> List<Int?> {
  var pages = List<Int?>()
  if line == "None" { return pages }
  for part in line.split_text(", ") {
    if part.contains("blank") {
      pages.grow_by(part.cut(' ').0.to_int() else 1, none)
      continue
    }

    ends = part.split('-').list().map(end => end.to_int() else panic("{part} isn't a range"))
    for number in ends[0]..=ends[ends.size - 1] { pages.push(number) }
  }

  pages
}

test "whoever follows the slip prints just their color pages in color" (
  file: FileMarks,
  folding: Folding,
  has_back_cover: Bool,
) {
  set_time_limit(120s)
  if file.all(marks => marks.is_left_out) { return }
  tab = open_order([Document { ..marked_booklet(file), folding, has_back_cover }])

  lines = tab.texts(css(".notes dd"))
  (new_file, in_color) = (follow(lines[0]), follow(lines[lines.size - 2]))
  var wanted = List<Int?>()
  for i, page in new_file {
    if page is some(number) and file[number - 1].is_color { wanted.push(i + 1) }
  }

  expect in_color == wanted
  expect lines.size == if follow(lines[1]) == wanted { 3 } else { 4 }
}

// What to set at the machine, the color sides and the total.
fn with_print_file(document: Document) -> List<Text> {
  open_order([document]).texts(css(".settings dd, .total strong"))
}

test "the slip has a part for the print file, on the screen and on paper, with no images" {
  tab = open_order([mended_sample()])
  tab.set_printing(each(false, true))
  expect tab.texts(css("h3, .settings > *, .total strong")) == [
    "With the print file",
    "At the machine",
    "B4, two-sided, flip on the short edge, actual size, booklet mode off",
    "Color sides",
    "1-3, 6",
    "¥1,100",
  ]
}

test "flat sheets flip on the long edge, or not at all" {
  expect with_print_file(handout())
    == ["A4, two-sided, flip on the long edge, actual size, booklet mode off", "4", "¥100"]
  expect with_print_file(handout().after(:set_folding(:one_sided)))
    == ["A4, one-sided, actual size, booklet mode off", "3", "¥80"]
}

test "the color sides are in the fewest ranges, or are none" {
  expect with_print_file(sample_zine())[1] == "1-3, 5-6"
  expect with_print_file(booklet(4))[1] == "None"
}

test "all of a document's split pictures share one notice, and one button in Review" {
  tab = open_order([booklet(8, [:pair(2), :pair(6), :set_blanks_before(3, 1)])])
  expect page_lines(tab)[0] == "Page order: 1-2, blank, 3-8, 3 blanks"
  expect tab.texts(css(".total strong")) == ["¥60"]
  expect tab.texts(css(".notice p"))
    == ["Pages 2–3 have a blank between them. Pages 6–7 are split by a page turn."]
  tab.visit("/?document=1&step=review")
  expect tab.is_visible("Mend 2 split pictures")
}

fn warning_of(extra: Str) -> Text {
  "The price is for the print file. Your own file keeps the blank side, and costs {extra} more."
}

test "a skipped side's cost in your own file is named, on the screen and on paper" {
  tab = open_order([skipping(class_notes())])
  for is_printing in [true, false] {
    tab.set_printing(is_printing)
    expect tab.texts(css(".document .notice")) == [warning_of("¥300")]
    expect page_lines(tab) == ["Page order: 1-3, blank", "In color: 3"]
    expect tab.texts(css(".total strong, .purse li")) == ["¥2,100", "¥500 × 4", "¥100 × 1"]
  }

  enter(tab, "Copies of Untitled", "1")
  expect tab.texts(css(".document .notice")) == [warning_of("¥10")]
}

test "the extra, a split and the saved file each have a notice, in that order" {
  flat = booklet(3, [:set_folding(:two_sided), :set_paper(:a4), :pair(1), :set_copies(30)])
  tab = order_with(skipping(flat), scans(3, 1200, 100))
  save(tab)
  expect last_file(tab).size == 3 and tab.texts(css(".total strong")) == ["¥900"]
  for is_printing in [false, true] {
    tab.set_printing(is_printing)
    expect tab.texts(css(".document .notice p"))
      == [warning_of("¥300"), "Pages 1–2 are split by a page turn.", is_saved]
  }
}

test "with the switch off, your own file costs no more" {
  tab = open_order([class_notes()])
  expect tab.texts(css(".total strong")) == ["¥2,400"] and tab.count(css(".document .notice")) == 0
}

test "each document names its own extra, unless it skips nothing" {
  blank_inside = booklet(6, [:set_blanks_before(2, 1), :set_blanks_before(6, 1), :set_copies(30)])
  tab = open_order([class_notes(), card(), blank_inside].map(skipping))
  expect tab.texts(css(".cost, .document .notice"))
    == ["¥2,100", warning_of("¥300"), "¥500", warning_of("¥100"), "¥1,200"]
  expect tab.texts(css(".total strong, .purse li")) == ["¥3,800", "¥500 × 7", "¥100 × 3"]
}

// What a machine charges for a file of these pages and blanks. In a booklet, it puts the first with
// the last, and so on.
fn machine_price(file: [Int?], document: Document) -> Int {
  colors = file.map(page => page is some(number) and document.pages.all[number - 1].is_color)
  sides = if document.folding == :booklet {
    List.filled_by(file.size / 2, i => colors[i] or colors[file.size - 1 - i])
  } else {
    colors
  }

  color_yen = if document.paper == :a3 { 80 } else { 50 }
  document.copies * sides.sum(is_color => if is_color { color_yen } else { 10 })
}

fn yen_in(text: Str) -> List<Int> {
  text.words().list().filter_map(word => try (try word.strip_prefix("¥")).replace(",", "").to_int())
}

// Opening a tab is slow, so each order has many documents.
test "whoever follows the page order pays just the price and the extra that the slip names" {
  set_time_limit(120s)
  var rng = random.new(each(1, 2, 3))
  documents = List.filled_by(40, _ => {
    file = List.filled_by(1 + rng.below(9), i => Marks {
      is_left_out: i > 0 and rng.below(4) == 0,
      is_color: rng.below(2) == 0,
      blanks: max(0, rng.below(8) - 4),
    })

    Document {
      ..marked_booklet(file),
      paper: Paper.all[rng.below(4)],
      folding: Folding.all[rng.below(3)],
      has_back_cover: rng.below(2) == 0,
      copies: 1 + rng.below(99),
      skips_blank_sides: rng.below(4) > 0,
    }
  })

  tab = open_order(documents)
  tab.set_printing(each(false, true))
  for i, document in documents {
    slip = ".document:nth-child({i + 1})"
    amounts = yen_in(tab.texts(css("{slip} .cost, {slip} .details")).join(" "))
    file = follow(tab.texts(css("{slip} .notes dd"))[0])
    expect amounts.sum() == machine_price(file, document) and not amounts.has(0)
  }
}
