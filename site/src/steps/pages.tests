import test_tabs { css }
import ../helpers/visits { enter, meter, open_new }

with test_tabs

test "a ninth page needs a third sheet, until a page is left out" {
  tab = open_new(8)
  expect meter(tab) == ["2", "0", "0", "¥40"]
  tab.click("Pages in the file: more")
  expect meter(tab) == ["3", "3", "0", "¥60"]
  tab.click("Print page 4")
  expect meter(tab) == ["2", "0", "0", "¥40"]
  expect tab.has_text(css(".lead"), "Printing 8 of 9: 1-3, 5-9.")
}

test "a title that's typed just before leaving is kept" {
  tab = open_new(4)
  tab.type("Title", "Moth Club")
  tab.click(css(".basket"))
  expect tab.texts(css(".document h2")) == ["Moth Club"]
}

test "a title that's typed just before a reload is kept" {
  tab = open_new(4)
  tab.type("Title", "Moth Club")
  tab.reload()
  expect tab.value("Title") == "Moth Club"
}

test "each visit to the title is one step to undo" {
  tab = open_new(4)
  tab.type("Title", "Moth Club")
  tab.focus("Enter a range")
  tab.type("Title", "Owl Club")
  var titles = List<Text>()
  for button in ["Undo", "Undo", "Redo"] {
    tab.click(button)
    titles.push(tab.value("Title"))
  }

  expect titles == ["Moth Club", "", "Moth Club"]
  expect tab.value("Pages in the file") == "4"
}

test "Undo brings back the marks on pages that a shorter file had dropped" {
  tab = open_new(8)
  tab.click("Print page 7")
  enter(tab, "Pages in the file", "2")
  tab.click("Undo")
  expect tab.has_text(css(".lead"), "Printing 7 of 8: 1-6, 8.")
}
