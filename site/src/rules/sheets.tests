import ../helpers/examples { booklet, sketch }
import ./document { Change }
import ./pages { PageNumber }

fn sheets_of(page_count: PageNumber, changes: [Change] = []) -> List<Text> {
  sheets = impose(booklet(page_count, changes))
  sheets.map(sheet => sheet.sides().map(side => sketch(side.slots)).join(" / "))
}

test "eight pages go where a printer's handbook puts them" {
  expect sheets_of(8, [:set_spine(:left)]) == ["8 1 / 2 7", "6 3 / 4 5"]
  expect sheets_of(8, [:set_spine(:right)]) == ["1 8 / 7 2", "3 6 / 5 4"]
}

test "ranges and blanks move the pages on the sheets" {
  changes: List<Change> = [:select_only([1, 2, 5, 6, 9]), :set_blanks_before(2, 1)]
  expect sheets_of(9, changes) == ["1 . / . _", "2 9 / 6 5"]
}

test "flat sheets take the pages in order" {
  expect sheets_of(3, [:set_folding(:two_sided)]) == ["1 / 2", "3 / ."]
  expect sheets_of(2, [:set_folding(:one_sided)]) == ["1", "2"]
  expect sheets_of(3, [:select_only([])]) == []
}

test "each selected page is printed on just one side" (count: PageNumber, changes: List<Change>) {
  document = booklet(count, changes)
  slots = impose(document).flat_map(sheet => sheet.sides()).flat_map(side => side.slots)
  for page in document.pages.all {
    expect slots.count(slot => slot == :page(page)) == if page.is_selected { 1 } else { 0 }
  }
}
