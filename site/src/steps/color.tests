import test_tabs { css }
import ../helpers/visits { choose, go_to, meter, open_new }

with test_tabs

test "a page that shares its side with a color page can be in color for nothing" {
  tab = open_new(8)
  go_to(tab, "Color")
  tab.click("Page 3 in color")
  expect meter(tab)[3] == "¥80"
  expect tab.texts(css(".tile:has(.free) .folio")) == ["6"]
  tab.click("Page 6 in color")
  expect meter(tab)[3] == "¥80"
  tab.click("Page 4 in color")
  expect meter(tab)[3] == "¥120"
  expect tab.texts(css(".tile:has(.mono) .folio")) == ["1", "2", "5", "7", "8"]
}

test "a side with only blanks stays at the lower price when everything is in color" {
  tab = open_new(1)
  go_to(tab, "Paper")
  choose(tab, "A3 paper")
  go_to(tab, "Color")
  expect tab.has_text(css(".lead"), "costs ¥80 if it has any color page on it, and ¥10 if")
  tab.click("All in color")
  expect tab.texts(css(".tally")) == ["Each copy has 1 side in color and 1 in black and white."]
  expect meter(tab)[3] == "¥90"
  tab.click("All in black and white")
  expect meter(tab)[3] == "¥20"
}

test "with no pages selected, the step sends the customer back for some" {
  tab = open_new(1)
  tab.click("Print page 1")
  tab.click("Next")
  expect meter(tab) == ["0", "0", "0", "¥0"]
  tab.click("Choose pages")
  expect tab.texts(css("h1")) == ["Which pages are you printing?"]
}
