import ../helpers/examples { booklet }
import ./document { Change }

expect write([1, 2, 3, 7, 9, 10]) == "1-3, 7, 9-10"
expect write([]) == ""

test "the page order counts neighboring blanks and fillers together" {
  expect page_order(booklet(8)) == "1-8"
  expect page_order(booklet(6, [:set_blanks_before(1, 1), :set_selected(3, false)]))
    == "blank, 1-2, 4-6, 2 blanks"
  expect page_order(booklet(2, [:set_blanks_before(2, 3), :set_back_cover(true)]))
    == "1, 6 blanks, 2"
  expect page_order(booklet(2, [:select_only([])])) == ""
}

test "a color page that's left out isn't listed" {
  expect in_color(booklet(5, [:set_all_color(true), :set_selected(3, false)])) == "1-2, 4-5"
  expect in_color(booklet(5)) == ""
}

test "pages are written as one range for each unbroken run" (is_chosen: List<Bool>) {
  all_pages = List<PageNumber>.filled_by(min(is_chosen.size, 120), i => i + 1)
  numbers = all_pages.filter(number => is_chosen[number - 1])
  run_count = numbers.count(number => not numbers.any(other => other + 1 == number))
  expect write(numbers).split(',').list().count(part => not part.is_empty()) == run_count
}

test "the color sides count the print file's pages, blank ones too" {
  expect color_sides(booklet(8, [:set_color(2, true), :set_color(7, true)])) == "2"
  changes: List<Change> = [
    :set_back_cover(true), :set_blanks_before(2, 1), :set_color(119, true), :set_color(120, true),
  ]
  expect color_sides(booklet(120, changes)) == "1, 5"
}
