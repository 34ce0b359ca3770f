import ../helpers/examples { booklet, sketch }
import ./document { Change }

fn laid_out(page_count: PageNumber, changes: [Change] = []) -> Text {
  sketch(lay_out(booklet(page_count, changes)))
}

test "fillers round a booklet up to four pages, and two-sided sheets up to two" {
  expect laid_out(4) == "1 2 3 4"
  expect laid_out(5) == "1 2 3 4 5 . . ."
  expect laid_out(5, [:set_folding(:two_sided)]) == "1 2 3 4 5 ."
  expect laid_out(5, [:set_folding(:one_sided)]) == "1 2 3 4 5"
}

test "a placed blank takes the place of a filler" {
  expect laid_out(6, [:set_blanks_before(2, 1)]) == "1 _ 2 3 4 5 6 ."
}

test "a back cover stays last, unless it's the only page" {
  expect laid_out(6, [:set_back_cover(true)]) == "1 2 3 4 5 . . 6"
  expect laid_out(6, [:set_back_cover(true), :select_only([3])]) == "3 . . ."
}

test "a page that's left out takes its blanks with it" {
  expect laid_out(5, [:set_blanks_before(2, 2), :set_selected(2, false)]) == "1 3 4 5"
  expect laid_out(5, [:select_only([])]) == ""
}

test "one-sided sheets get no blanks" {
  expect laid_out(2, [:set_blanks_before(2, 1), :set_folding(:one_sided)]) == "1 2"
}
