import test_tabs { css }
import ../helpers/visits { choose, enter, go_to, open_new, open_sample, swipe }

with test_tabs

test "the review warns at both halves of a split picture, and leads to where it's mended" {
  tab = open_sample()
  go_to(tab, "Review")
  var warnings = List<Int>()
  for _ in 0..4 {
    tab.click("Turn the page")
    warnings.push(tab.count(css(".notice", text: "Pages 5–6 are split by a page turn.")))
  }

  expect warnings == [0, 1, 1, 0]
  tab.click("Mend 1 split picture")
  expect tab.texts(css("h1")) == ["Where should the blank pages go?"]
}

test "the right arrow goes forward in a book with its spine on the left" {
  tab = open_new(4)
  go_to(tab, "Paper")
  choose(tab, "Spine on the left")
  go_to(tab, "Review")
  tab.press_in(css(".stage"), "right")
  expect tab.texts(css(".showing .folio")) == ["2", "3"]
}

test "one-sided sheets show one page at a time" {
  tab = open_new(2)
  go_to(tab, "Paper")
  choose(tab, "Flat, one-sided")
  go_to(tab, "Review")
  tab.click("Turn the page")
  expect tab.texts(css(".caption")) == ["Open at page 2"]
  tab.click("Turn the page")
  expect tab.texts(css(".caption")) == ["Back cover: unprinted"]
}

test "a book that gets shorter while it's open closes at its back cover" {
  tab = open_new(4)
  enter(tab, "Pages in the file", "12")
  go_to(tab, "Review")
  for _ in 0..5 { tab.click("Turn the page") }
  tab.click("Undo")
  expect tab.texts(css(".caption")) == ["Back cover: page 4"]
}

test "a swipe to the left goes forward in a book with its spine on the left" {
  tab = open_new(4)
  go_to(tab, "Paper")
  choose(tab, "Spine on the left")
  go_to(tab, "Review")
  swipe(tab, 300.0, 50.0)
  expect tab.texts(css(".caption")) == ["Open at page 2 and page 3"]
}
