import test_tabs { css, wait }
import ../helpers/bitmaps { Color, png, row_of }
import ../helpers/downloads { last_file, page_in, reach_of, save, sides_of }
import ../helpers/examples { booklet, handout, mended_sample, sample_zine }
import ../helpers/scans { order_with, scans, turned_photo }

with test_tabs

const black = Color { red: 0, green: 0, blue: 0 }
const red = Color { red: 255, green: 0, blue: 0 }

test "the sample's file has one copy's sides, with its pictures at the fold and its grays pure" {
  set_time_limit(120s)
  tab = order_with(mended_sample(), scans(10))
  save(tab)
  expect tab.downloads().map(file => file.name) == ["Night Train Cats.pdf"]
  file = last_file(tab)
  expect sides_of(file) == ["1 10", "_ 2", "3 9", "8 4", "_ 7", "6 5"]
  expect file.all(side => side.size() == "364.000 × 257.000")
  expect [1, 10, 3, 6, 2, 5].map(page => reach_of(file, page)) == [
    "5.0 177.0 7.1 249.9", "187.0 359.0 7.1 249.9",
    "10.0 182.0 7.1 249.9", "10.0 182.0 7.1 249.9",
    "182.0 354.0 7.1 249.9", "182.0 354.0 7.1 249.9",
  ]

  prints = file.flat_map(side => side.prints)
  expect prints.all(print => print.width == 1820 and print.height == 2570)
  expect prints.filter(print => print.channels == 1).map(page_in).sorted() == [4, 7, 8, 9]
  expect file[2].prints.map(print => row_of(print, 0)[1819]) == [[100, 60, 40], [187]]
  expect tab.texts(css(".total strong")) == ["¥1,100"]
}

test "with the spine on the left, each side's halves change places" {
  set_time_limit(120s)
  tab = order_with(mended_sample().after(:set_spine(:left)), scans(10))
  save(tab)
  file = last_file(tab)
  expect sides_of(file) == ["10 1", "2 _", "9 3", "4 8", "7 _", "5 6"]
  expect [2, 3].map(page => reach_of(file, page))
    == ["10.0 182.0 7.1 249.9", "182.0 354.0 7.1 249.9"]
}

test "a split picture is saved, and its halves stay centered" {
  set_time_limit(120s)
  tab = order_with(sample_zine(), scans(10))
  save(tab)
  file = last_file(tab)
  expect sides_of(file) == ["1 10", "_ 2", "3 _", "9 4", "5 8", "7 6"]
  expect [5, 6].map(page => reach_of(file, page))
    == ["5.0 177.0 7.1 249.9", "187.0 359.0 7.1 249.9"]
}

test "flat sheets are portrait, and have their blanks only if they're two-sided" {
  set_time_limit(120s)
  is_two_sided = each(true, false)
  document = handout().after(:set_folding(if is_two_sided { :two_sided } else { :one_sided }))
  tab = order_with(document, scans(5, 2000, 2000))
  save(tab)
  file = last_file(tab)
  expect sides_of(file).join(", ") == if is_two_sided { "1, 3, _, 4, 5, _" } else { "1, 3, 4, 5" }
  expect file.all(side => side.size() == "210.000 × 297.000")
  expect [1, 3, 4, 5].all(page => reach_of(file, page) == "5.0 205.0 48.5 248.5")
}

test "transparent parts are white, in color and in gray" {
  is_color = each(true, false)
  clear_and_red = png(1820, 2570, [Color { ..black, alpha: 0 }, red], [0b0100_0000])
  tab = order_with(booklet(1, [:set_color(1, is_color)]), [clear_and_red])
  save(tab)
  file = last_file(tab)
  expect file.map(side => side.prints.map(print => print.reach())) == [["5.0 177.0 7.1 249.9"], []]
  expect row_of(file[0].prints[0], 0)[..2]
    == if is_color { [[255, 255, 255], [255, 0, 0]] } else { [[255], [54]] }
}

test "every dot of a fine screen is kept, down to the last row" {
  set_time_limit(120s)
  tab = order_with(booklet(1), [
    png(2150, 3035, [Color { ..black, alpha: 0 }, black], [0xaa, 0x55, 0]),
  ])
  save(tab)
  print = last_file(tab)[0].prints[0]
  expect (print.width, print.height) == (2150, 3035)

  // It's drawn in bands of 931 rows.
  for y in [0, 930, 931, 932, 3034] {
    expect row_of(print, y).flat_map(pixel => pixel)
      == List.filled_by(2150, x => if y % 3 == x % 2 { 0 } else { 255 })
  }
}

test "an image that's finer than 400 dpi is reduced to that, with no seams" {
  set_time_limit(120s)
  tab = order_with(booklet(1), [png(6000, 4000, [red])])
  save(tab)
  print = last_file(tab)[0].prints[0]
  expect (print.width, print.height, print.reach()) == (2709, 1806, "5.0 177.0 71.2 185.8")
  for y in [0, 738, 739, 1805] { expect row_of(print, y).all(pixel => pixel == [54]) }
}

test "a photo that a phone marked as turned is upright, as it is on the screen" {
  tab = order_with(booklet(1), [turned_photo])
  save(tab)
  tab.click("Save anyway")
  wait(1s)
  print = last_file(tab)[0].prints[0]
  expect (print.width, print.height, print.reach()) == (32, 48, "8.7 173.3 5.0 252.0")
  corners = [0, 47].flat_map(y => [0, 31].map(x => row_of(print, y)[x][0] < 128))
  expect corners == [false, true, false, false]
}
