import test_tabs { css }
import ../helpers/visits { choose, go_to, meter, open_new }

with test_tabs

test "each picture says whether its halves will face each other" {
  tab = open_new(8)
  go_to(tab, "Pictures")
  tab.click("Link pages 2 and 3")
  tab.click("Link pages 5 and 6")
  expect tab.texts(css(".verdict")) == ["Facing", "Split"]
  expect meter(tab)[2] == "1"
  tab.click("Link pages 4 and 5")
  expect tab.texts(css(".picture .folio")) == ["2", "3", "4", "5"]
  expect tab.texts(css(".verdict")) == ["Facing", "Facing"]
  tab.click("Unlink pages 2 and 3")
  expect tab.texts(css(".picture .folio")) == ["4", "5"]
}

test "a picture's first page has its right half, unless the spine is on the left" {
  tab = open_new(4)
  go_to(tab, "Pictures")
  tab.click("Link pages 2 and 3")
  first_half = css(".picture .pages > :first-child .art")
  expect tab.attribute(first_half, "viewBox") == "100 0 100 141"
  go_to(tab, "Paper")
  choose(tab, "Spine on the left")
  go_to(tab, "Pictures")
  expect tab.attribute(first_half, "viewBox") == "0 0 100 141"
}

test "a page that's left out can't be linked" {
  tab = open_new(4)
  tab.click("Print page 3")
  go_to(tab, "Pictures")
  expect tab.texts(css(".tiles button")) == ["1–2"]
}

test "a picture is shown for as long as either half is printed" {
  tab = open_new(4)
  go_to(tab, "Pictures")
  tab.click("Link pages 2 and 3")
  var verdicts = List<List<Text>>()
  for number in [2, 3, 2] {
    go_to(tab, "Pages")
    tab.click("Print page {number}")
    go_to(tab, "Pictures")
    verdicts.push(tab.texts(css(".verdict")))
  }

  expect verdicts == [["Split"], [], ["Split"]]
}
