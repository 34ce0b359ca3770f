import test_tabs { css }
import ./visits { enter, go_to, open_sample, order_sample }

with test_tabs

const copies = "Copies of Night Train Cats"

test "a mistyped number of copies is answered with the range, and put back" {
  tab = order_sample()
  enter(tab, copies, each("1.5", "abc", ""))
  expect tab.value(copies) == "5" and tab.texts(css(".total strong")) == ["¥1,300"]
  expect tab.has_text(css(".toast"), "{copies} must be from 1 to 99.")
  tab.click("Dismiss")
  expect not tab.screen().contains("Dismiss")
}

test "a mistyped length is answered in the same way" {
  tab = open_sample()
  go_to(tab, "Pages")
  enter(tab, "Pages in the file", "2.5")
  expect tab.value("Pages in the file") == "10"
  expect tab.has_text(css(".toast"), "Pages in the file must be from 1 to 120.")
}

test "full-width digits are a number" {
  tab = order_sample()
  enter(tab, copies, "１２")
  expect tab.texts(css(".sum")) == ["¥3,120 12 copies"]
}
