import random
import test_tabs { BrowserTab, css }
import ./helpers/examples { booklet }
import ./helpers/visits { choose, enter, go_to, open_new, open_order, order_sample }
import ./rules/document { Change }
import ./rules/paper { Folding, Paper }

with test_tabs

test "two documents are itemized, added up and counted out in coins" {
  tab = order_sample()
  tab.click("Add a document")
  choose(tab, "Flat, one-sided")
  choose(tab, "A3 paper")
  go_to(tab, "Pages")
  enter(tab, "Title", "Poster")
  enter(tab, "Pages in the file", "1")
  go_to(tab, "Color")
  tab.click("Page 1 in color")
  go_to(tab, "Review")
  tab.click("To the order")
  enter(tab, "Copies of Poster", "6")

  expect tab.texts(css(".charges td")) == [
    "Night Train Cats B4 color at ¥50", "25", "¥1,250",
    "Night Train Cats B4 B&W at ¥10", "5", "¥50",
    "Poster A3 color at ¥80", "6", "¥480",
  ]
  expect tab.texts(css(".total")) == ["Total for 21 sheets ¥1,780"]
  expect tab.texts(css(".purse li")) == ["¥500 × 3", "¥100 × 2", "¥50 × 1", "¥10 × 3"]
  expect tab.texts(css(".cost")) == ["¥1,300", "¥480"]
}

test "an order with no pages costs nothing" {
  tab = open_new(1)
  tab.click("Print page 1")
  tab.click(css(".basket"))
  expect tab.is_visible("Nothing to print yet.")
  expect tab.texts(css(".total")) == ["Total for 0 sheets ¥0"]
}

// Nothing is cut off, or has to be scrolled to sideways.
fn is_whole(tab: BrowserTab) -> Bool {
  ["html", ".receipt", ".charges", ".charges td", ".charges th"].all(
    part => not tab.overflows_horizontally(css(part))
  )
}

test "the sample's receipt is whole on a narrow phone" {
  tab = order_sample()
  tab.resize(each(320, 360), 640)
  expect tab.texts(css(".charges td:not(:first-child)")) == ["25", "¥1,250", "5", "¥50"]
  expect is_whole(tab)
}

test "so is one with a long title and a high price" {
  tab = open_order([
    booklet(120, [
      :set_folding(:two_sided), :set_paper(:a3), :set_all_color(true), :set_color(120, false),
      :set_copies(99), :rename("W".repeat(60)),
    ]),
  ])
  tab.resize(each(320, 360), 640)
  expect tab.texts(css(".charges td:not(:first-child), .total strong"))
    == ["11,781", "¥942,480", "99", "¥990", "¥943,470"]
  expect is_whole(tab)
}

const titles: List<Text> = [
  "",
  "Night Train Cats",
  "W".repeat(60),
  "猫".repeat(60),
  "ab ".repeat(20),
]

// The dearest document has the widest amount, and with all its blanks, the most sides too.
fn dearest() -> Document {
  changes: List<Change> = [:set_folding(:two_sided), :set_paper(:a3), :set_all_color(true)]
  booklet(
    120,
    changes + [:set_copies(99)] + List.filled_by(120, i => Change.set_blanks_before(i + 1, 3)),
  )
}

test "any order's receipt is whole at any width from 320 pixels up" {
  set_time_limit(120s)
  (seed, dear_count) = each((1, 0), (2, 0), (3, 1), (4, 12))
  var rng = random.new(seed)
  drawn = List.filled_by(1 + rng.below(4), _ => booklet(1 + rng.below(120), [
    :rename(titles[rng.below(titles.size)]), :set_paper(Paper.all[rng.below(4)]),
    :set_folding(Folding.all[rng.below(3)]), :set_all_color(rng.below(2) == 0),
    :set_copies(1 + rng.below(99)),
  ]))

  tab = open_order(drawn + List.filled(dear_count, dearest()))

  // The layout changes at each of the wider ones.
  for width in [320, 360, 384, 544, 608, 960][..] + List.filled_by(8, _ => 320 + rng.below(320)) {
    tab.resize(width, 640)
    expect is_whole(tab)
  }
}
