// Tests of what the steps share. No claim reaches what a view draws, so the first of them reads
// whole books back from the screen.
import test_tabs { BrowserTab, css, open_tab }
import ./helpers/examples { FileMarks, Marks, marked_booklet }
import ./helpers/visits { choose, go_to, meter, open_new, open_sample, open_stored }
import ./rules/paper { Folding, Paper, Spine }

with test_tabs

// The book by README.md's rules, as each of its pages is labeled on the screen.
fn expected_book(file: [Marks], folding: Folding, has_back_cover: Bool) -> List<Text> {
  var book = List<Text>()
  for i, marks in file {
    if marks.is_left_out { continue }
    if folding != :one_sided { book.grow_by(marks.blanks, "blank") }
    book.push("{i + 1}")
  }

  is_covered = has_back_cover and file.count(marks => not marks.is_left_out) > 1
  multiple = match folding {
    :booklet => 4
    :two_sided => 2
    :one_sided => 1
  }

  while book.size % multiple != 0 {
    book.insert(if is_covered { book.size - 1 } else { book.size }, "filler")
  }

  book
}

// Each side's pages from left to right. In a booklet they add up to one more than its page count.
fn expected_sides(book: [Text], folding: Folding, spine: Spine) -> List<List<Text>> {
  if folding != :booklet { return book.map(page => [page]) }

  List.filled_by(book.size / 2, i => {
    (early, late) = (book[i], book[book.size - 1 - i])
    if (i % 2 == 0) == (spine == :right) { [early, late] } else { [late, early] }
  })
}

test "the openings, the sheets, their prices and the review all show the same book" (
  file: FileMarks,
  folding: Folding,
  spine: Spine,
  paper: Paper,
  has_back_cover: Bool,
  skips_blank_sides: Bool,
) {
  set_time_limit(120s)
  document = Document {
    ..marked_booklet(file),
    folding,
    spine,
    paper,
    has_back_cover,
    skips_blank_sides,
    copies: 3,
  }

  book = expected_book(file, folding, has_back_cover)
  tab = open_stored(document)
  go_to(tab, "Blanks")
  expect tab.texts(css(".opening .folio")) == book

  go_to(tab, "Sheets")
  sides = expected_sides(book, folding, spine)
  expect tab.texts(css(".side .folio")) == sides.flat_map(side => side)
  color_yen = if paper == :a3 { 80 } else { 50 }
  var rates = sides.map(
    side => if side.any(label => label.to_int() is some(number) and file[number - 1].is_color) {
      color_yen
    } else {
      10
    }
  )
  if skips_blank_sides and sides is [.., last] and last.all(label => label.to_int() is none) {
    rates[rates.size - 1] = 0
  }

  expect tab.texts(css(".rate")) == rates.map(rate => match rate {
    0 => "Skipped"
    10 => "B&W ¥10"
    else => "Color ¥{rate}"
  })

  expect meter(tab)[3] == yen(3 * rates.sum())

  go_to(tab, "Review")
  var seen = tab.texts(css(".showing .folio"))
  while not book.is_empty() and not tab.is_disabled("Turn the page") {
    tab.click("Turn the page")
    seen.append(tab.texts(css(".showing .folio")))
  }

  expect seen == book
}

fn is_left_of(tab: BrowserTab, page: Str, other: Str) -> Bool {
  tab.bounding_box(css(".folio", text: page)).x < tab.bounding_box(css(".folio", text: other)).x
}

// The style sheets set the direction, so the order in the markup doesn't show it.
test "pages lie to the left and right on the screen as they will on paper" {
  spine = each(Spine.all)
  tab = open_new(4)
  go_to(tab, "Paper")
  choose(tab, spine.label)
  for step in ["Pages", "Color", "Pictures", "Blanks", "Sheets", "Review"] {
    go_to(tab, step)
    if step == "Review" { tab.click("Turn the page") }
    expect is_left_of(tab, "2", "3") == (spine == :left)
    if step == "Sheets" { expect is_left_of(tab, "4", "1") == (spine == :left) }
  }
}

type Exit = reload | back | close | link

fn leave_and_return(tab: BrowserTab, exit: Exit) -> BrowserTab {
  address = tab.address()
  match exit {
    :reload => tab.reload()
    :back => tab.back()
    :close => tab.close()
    :link => tab.click("Next")
  }

  open_tab(address)
}

// A number is left out, since "1" on the way to "12" mustn't shorten the file.
test "words that are typed in any step are kept, however the customer leaves" {
  field = css("input:not([inputmode=numeric], [type=checkbox], [type=file])")
  exit = each(Exit.all)
  var tab = open_new(4), fields_tried = 0
  for step in Step.all {
    go_to(tab, step.label)
    if tab.count(field) == 0 { continue }
    tab.type(field, "夜行 Cats ")
    tab = leave_and_return(tab, exit)
    expect tab.value(field) == "夜行 Cats "
    fields_tried += 1
  }

  expect fields_tried > 0
}

test "the arrow keys move along the steps, and Back returns to the last one" {
  tab = open_sample()
  go_to(tab, "Blanks")
  tab.press("right")
  tab.press("right")
  expect tab.texts(css("h1")) == ["Read it through before you pay."]
  tab.back()
  expect tab.texts(css("h1")) == ["This is what comes out of the machine."]
}

test "an address of a document that has gone leads back to the order" {
  tab = open_tab("/?document=7")
  expect tab.is_visible("This document isn't in your order.")
  tab.click("Go to your order")
  expect tab.is_visible("Start a document")
}
