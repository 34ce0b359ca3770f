import test_tabs { css }
import ./visits { choose, enter, go_to, open_new, order_sample }

with test_tabs

test "two documents are itemized, added up and counted out in coins" {
  tab = order_sample()
  tab.click("Add a document")
  choose(tab, "Flat, one-sided")
  choose(tab, "A3 paper")
  go_to(tab, "Pages")
  enter(tab, "Title", "Poster")
  enter(tab, "Pages in the file", "1")
  go_to(tab, "Color")
  tab.click("Page 1 in color")
  go_to(tab, "Review")
  tab.click("To the order")
  enter(tab, "Copies of Poster", "6")

  expect tab.texts(css(".charges td")) == [
    "Night Train Cats B4 color at ¥50", "25", "¥1,250",
    "Night Train Cats B4 B&W at ¥10", "5", "¥50",
    "Poster A3 color at ¥80", "6", "¥480",
  ]
  expect tab.texts(css(".total")) == ["Total for 21 sheets ¥1,780"]
  expect tab.texts(css(".purse li")) == ["¥500 × 3", "¥100 × 2", "¥50 × 1", "¥10 × 3"]
  expect tab.texts(css(".cost")) == ["¥1,300", "¥480"]
}

test "an order with no pages costs nothing" {
  tab = open_new(1)
  tab.click("Print page 1")
  tab.click(css(".basket"))
  expect tab.is_visible("Nothing to print yet.")
  expect tab.texts(css(".total")) == ["Total for 0 sheets ¥0"]
}
