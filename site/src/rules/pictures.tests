import ../helpers/examples { booklet }

test "an even page faces the next, and an odd one has it on its back" {
  expect splits(booklet(8, [:pair(2), :pair(5)])) == [Split { first: 5, cause: :page_turn }]
  expect splits(booklet(8, [:pair(1)])) == [Split { first: 1, cause: :page_turn }]
}

test "leaving out an earlier page splits a picture, and a blank joins it again" {
  shifted = booklet(8, [:pair(4), :set_selected(2, false)])
  expect splits(shifted) == [Split { first: 4, cause: :page_turn }]
  expect splits(shifted.after(:set_blanks_before(3, 1))) == []
}

test "a blank or a filler between the halves splits a picture" {
  between = [Split { first: 4, cause: :blank_between }]
  expect splits(booklet(8, [:pair(4), :set_blanks_before(5, 2)])) == between
  expect splits(booklet(5, [:pair(4), :set_back_cover(true)])) == between
}

test "a picture is split if one half is left out, but not if both are" {
  halved = booklet(8, [:pair(4), :set_selected(5, false)])
  expect splits(halved) == [Split { first: 4, cause: :left_out(5) }]
  expect splits(halved.after(:set_selected(4, false))) == []
}

test "pages face each other on two-sided sheets, but never on one-sided ones" {
  expect splits(booklet(4, [:pair(2), :set_folding(:two_sided)])) == []
  expect splits(booklet(4, [:pair(2), :set_folding(:one_sided)])).map(it => it.cause)
    == [:one_sided]
}
