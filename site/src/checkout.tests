import test_tabs { css }
import ./helpers/downloads { save }
import ./helpers/scans { drop_and_order, strips }
import ./helpers/visits { enter, go_to, open_new, order_sample, start_over }

with test_tabs

test "the order lists each document's blanks, and warns of a split until it's mended" {
  tab = order_sample()
  expect tab.texts(css(".notes dd"))
    == ["1-9, 2 blanks, 10", "1-3, 5-6, 10", "1-3, 5-6, 12", "Spine on the right"]
  expect tab.texts(css(".notice p")) == ["Pages 5–6 are split by a page turn."]
  tab.click("Mend Night Train Cats")
  tab.click("Add a blank before page 5")
  go_to(tab, "Pages")
  tab.click("Print page 8")
  tab.click(css(".basket"))
  expect tab.texts(css(".notes dd"))[0] == "1-4, blank, 5-7, 9, 2 blanks, 10"
  expect tab.count(css(".notice")) == 0
}

test "starting over asks first" {
  tab = order_sample()
  tab.click("Start over")
  tab.click("Keep it")
  expect tab.count(css(".document")) == 1
  start_over(tab)
  expect tab.is_visible("Try the sample")
}

test "the printed slip has the notes and the total, and no buttons" {
  tab = order_sample()
  buttons = ["Undo", "Print this slip", "Mend Night Train Cats", "Change Night Train Cats"]
  expect buttons.all(button => tab.is_visible(button))
  tab.set_printing(true)
  expect tab.is_visible("1-9, 2 blanks, 10") and tab.is_visible(css(".total"))
  expect not buttons.any(button => tab.is_visible(button))
}

test "the notes say when nothing is in color, and when nothing is selected" {
  tab = open_new(1)
  tab.click(css(".basket"))
  expect tab.texts(css(".notes dd")) == ["1, 3 blanks", "None", "Spine on the right"]
  tab.visit("/?document=1&step=pages")
  tab.click("Print page 1")
  tab.click(css(".basket"))
  expect tab.count(css(".notes")) == 0 and tab.is_visible("No pages are selected.")
}

test "a title loses the spaces round it, on the order and in the print file's name" {
  (typed, title) = each(("  Moth Club ", "Moth Club"), ("   ", "Untitled"))
  tab = open_new(1)
  enter(tab, "Title", typed)
  drop_and_order(tab, strips(1))
  expect tab.texts(css(".document h2")) == [title]
  save(tab)
  expect tab.downloads().map(file => file.name) == ["{title}.pdf"]
  tab.click("Remove {title}")
  expect tab.screen().contains("Removed “{title}”. Undo brings it back.")
}
