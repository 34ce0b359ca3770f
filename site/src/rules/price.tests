import ../helpers/examples { booklet, card, class_notes, skipping }
import ./document { Change }
import ./pages { PageNumber }
import ./paper { Folding }

test "two color pages cost one color side if they share it, and two if they don't" {
  covers = booklet(8, [:set_color(1, true), :set_color(8, true)])
  expect bill(covers) == Bill { sheets: 2, color_sides: 1, mono_sides: 3, yen: 80 }
  neighbors = booklet(8, [:set_color(1, true), :set_color(2, true)])
  expect bill(neighbors) == Bill { sheets: 2, color_sides: 2, mono_sides: 2, yen: 120 }
}

test "a color page that's left out isn't charged" {
  expect bill(booklet(5, [:set_color(5, true), :set_selected(5, false)])).yen == 20
}

test "color costs more on A3, and copies multiply the price" {
  expect bill(booklet(4, [:set_color(1, true), :set_paper(:a3), :set_copies(7)])).yen == 630
}

test "a blank side is charged, but the back of a one-sided sheet isn't" {
  expect bill(booklet(3, [:set_folding(:two_sided)])).yen == 40
  expect bill(booklet(3, [:set_folding(:one_sided)])).yen == 30
}

test "a skipped side costs nothing, and its sheet still counts" {
  expect bill(class_notes()) == Bill { sheets: 2, color_sides: 1, mono_sides: 3, yen: 2400 }
  expect bill(skipping(class_notes()))
    == Bill { sheets: 2, color_sides: 1, mono_sides: 2, skipped_sides: 1, yen: 2100 }
  expect bill(card()) == Bill { sheets: 1, color_sides: 1, mono_sides: 1, yen: 600 }
  expect bill(skipping(card()))
    == Bill { sheets: 1, color_sides: 1, mono_sides: 0, skipped_sides: 1, yen: 500 }
  expect bill(skipping(booklet(1, [:select_only([])])))
    == Bill { sheets: 0, color_sides: 0, mono_sides: 0, yen: 0 }
}

expect total_yen([]) == 0
expect total_yen([booklet(4), booklet(8, [:set_copies(2)])]) == 100

test "a page is free to color just when that leaves the price alone" (
  count: PageNumber,
  changes: List<Change>,
) {
  document = booklet(count, changes)
  (free, yen) = (free_to_color(document), bill(document).yen)
  for page in document.pages.selected().first_items(6) {
    expect free.has(page.number) == (bill(document.after(:set_color(page.number, true))).yen == yen)
  }
}

// This isn't proved, so every coloring is tried.
test "in a small book, a page is free to color just when that leaves the price alone" {
  plain = booklet(7, [:set_folding(each(Folding.all)), :set_blanks_before(3, each(0..=2))])
  for coloring in 0..(1 << 7) {
    var document = copy plain
    for i in 0..7 {
      document.apply(:set_color(i + 1, ((coloring >> i) & 1) == 1))
    }

    (free, yen) = (free_to_color(document), bill(document).yen)
    for number in 1..=7 {
      expect free.has(number) == (bill(document.after(:set_color(number, true))).yen == yen)
    }
  }
}
