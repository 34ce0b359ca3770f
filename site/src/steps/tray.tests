import test_tabs { css }
import ../visits { choose, go_to, open_new, open_sample }

with test_tabs

test "the sample's sheets show their pages from left to right, and each side's price" {
  tab = open_sample()
  go_to(tab, "Sheets")
  expect tab.has_text(css(".lead"), "Each copy is 3 sheets of B4.")
  expect tab.texts(css(".side .folio")).join(" ") == "1 10 filler 2 3 filler 9 4 5 8 7 6"
  expect tab.texts(css("figcaption")) == [
    "Outside Color ¥50",
    "Inside Color ¥50",
    "Outside Color ¥50",
    "Inside B&W ¥10",
    "Outside Color ¥50",
    "Inside Color ¥50",
  ]
}

test "a spine on the left mirrors every side" {
  tab = open_new(8)
  go_to(tab, "Paper")
  choose(tab, "Spine on the left")
  go_to(tab, "Sheets")
  expect tab.texts(css(".side .folio")).join(" ") == "8 1 2 7 6 3 4 5"
}

test "a flat sheet has a front and a back" {
  tab = open_new(1)
  go_to(tab, "Paper")
  choose(tab, "Flat, two-sided")
  go_to(tab, "Sheets")
  expect tab.texts(css(".side .folio")) == ["1", "filler"]
  expect tab.texts(css("figcaption")) == ["Front B&W ¥10", "Back B&W ¥10"]
}

test "a side is priced by its paper" {
  tab = open_sample()
  choose(tab, "A3 paper")
  go_to(tab, "Sheets")
  expect tab.texts(css(".rate"))[2..4] == ["Color ¥80", "B&W ¥10"]
}

// The reading order is proved for sheets that are put together in just this way.
test "the sheets say how to put them together" {
  tab = open_sample()
  go_to(tab, "Sheets")
  expect tab.has_text(css(".lead"), "with the insides up and sheet 1 at the bottom")
  expect tab.texts(css(".sheet h2")) == ["Sheet 1", "Sheet 2", "Sheet 3"]
  go_to(tab, "Paper")
  choose(tab, "Flat, two-sided")
  go_to(tab, "Sheets")
  expect tab.has_text(css(".lead"), "with sheet 1 on top, then staple the right edge.")
}
