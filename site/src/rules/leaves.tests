import ../helpers/examples { booklet, sketch }
import ./document { Change }
import ./pages { PageNumber }

fn openings(page_count: PageNumber, changes: [Change] = []) -> List<Text> {
  all = leaves(booklet(page_count, changes))
  List.filled_by(all.size + 1, turned => sketch(in_view(all, turned)))
}

test "a book shows its front cover, then two pages at a time, and then its back cover" {
  expect openings(6, [:set_blanks_before(3, 1)]) == ["1", "2 _", "3 4", "5 6", "."]
  expect openings(3, [:set_folding(:two_sided)]) == ["1", "2 3", "."]
}

test "one-sided sheets show nothing on their backs, and an empty book shows nothing at all" {
  expect openings(2, [:set_folding(:one_sided)]) == ["1", "2", ""]
  expect openings(2, [:select_only([])]) == [""]
}
