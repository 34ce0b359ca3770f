fn picture_starts(pages: Pages) -> List<Int> {
  pages.all.filter(page => page.half == :first).map(page => Int(page.number))
}

test "selected pages come in file order, once each, however they were asked for" {
  var pages = Pages(6)
  pages.select_only([5, 2, 5, 9])
  expect pages.selected().map(page => page.number) == [2, 5]
}

test "a new picture replaces those that it overlaps" {
  var pages = Pages(8)
  pages.pair(2)
  pages.pair(4)
  pages.pair(7)
  expect picture_starts(pages) == [2, 4, 7]
  pages.pair(3)
  expect picture_starts(pages) == [3, 7]
  pages.unpair(8)
  expect picture_starts(pages) == [3]
}

test "the last page can't begin a picture" {
  var pages = Pages(4)
  pages.pair(4)
  expect pages == Pages(4)
}

test "resizing keeps the marks, but not half of a picture" {
  var pages = Pages(6)
  pages.set_color(2, true)
  pages.pair(1)
  pages.pair(4)
  pages.resize(4)
  pages.resize(5)
  expect picture_starts(pages) == [1]
  expect pages.all.map(page => page.is_color) == [false, true, false, false, false]
}

test "aligning pictures moves their blanks, and leaves every other mark" {
  var pages = Pages(9)
  for first in [3, 7] { pages.pair(first) }
  pages.set_color(3, true)
  pages.set_selected(9, false)
  for number in [4, 5, 7] { pages.set_blanks_before(number, 2) }

  var expected = copy pages
  for (number, count) in [(3, 1), (4, 0)] { expected.set_blanks_before(number, count) }
  pages.align_pictures()
  expect pages == expected
}
