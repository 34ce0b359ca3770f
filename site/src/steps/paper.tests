import test_tabs { css }
import ../helpers/visits { choose, go_to, meter, open_new }

with test_tabs

test "the folding decides the sheets, the blanks and the price" {
  tab = open_new(5)
  go_to(tab, "Paper")
  expect meter(tab) == ["2", "3", "0", "¥40"]
  choose(tab, "Flat, two-sided")
  expect meter(tab) == ["3", "1", "0", "¥60"]
  choose(tab, "Flat, one-sided")
  expect meter(tab) == ["5", "0", "0", "¥50"]
}

test "the choices are marked, and reach the order" {
  tab = open_new(4)
  go_to(tab, "Paper")
  choose(tab, "A3 paper")
  choose(tab, "Spine on the left")
  expect tab.texts(css("[aria-pressed=true] strong"))
    == ["Folded booklet", "A3 paper", "Spine on the left"]
  tab.click("Back")
  expect tab.texts(css(".format")) == ["A4 booklet, folded from A3 · 4 pages"]
}
