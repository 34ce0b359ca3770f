import test_tabs { css, role }
import ../helpers/visits { meter, open_new }

with test_tabs

test "a range is entered on the keypad, and overlaps count once" {
  tab = open_new(12)
  tab.click("Enter a range")
  for key in ["Clear", "9", "Dash", "Comma", "1", "Comma", "1", "0", "7", "Erase"] {
    tab.click(role(:button, key))
  }

  expect tab.texts(css(".reading")) == ["5 pages: 1, 9-12"]
  tab.click("Use these pages")
  expect tab.texts(css(".tile[aria-pressed=true] .folio")) == ["1", "9", "10", "11", "12"]
  expect meter(tab) == ["2", "3", "0", "¥40"]
}

test "a mistake is explained, and can't be accepted" {
  tab = open_new(12)
  tab.click("Enter a range")
  for (typed, message) in [
    ("1-50", "There's no page 50. The file has 12."),
    ("8-3", "8-3 runs backwards."),
    ("1, cover", "“cover” isn't a page or a range."),
    ("", "Enter some pages, as in 1-4, 7."),
  ] {
    tab.type("Pages to print", typed)
    tab.press("enter")
    expect tab.texts(css(".reading")) == [message] and tab.is_disabled("Use these pages")
  }
}

test "a range that's abandoned changes nothing, and isn't there next time" {
  tab = open_new(12)
  tab.click("Enter a range")
  tab.type("Pages to print", "2-3")
  tab.press("escape")
  expect tab.has_text(css(".lead"), "Printing 12 of 12")
  tab.click("Enter a range")
  expect tab.value("Pages to print") == "1-12"
}

test "the first digit replaces the range that's shown, and a comma adds to it" {
  tab = open_new(12)
  tab.click("Enter a range")
  for key in ["2", "Dash", "4", "Use these pages", "Enter a range", "Comma", "9"] {
    tab.click(role(:button, key))
  }

  expect tab.texts(css(".reading")) == ["4 pages: 2-4, 9"]
}

test "All brings back every page, up to the last" {
  tab = open_new(5)
  for number in [1, 5] { tab.click("Print page {number}") }
  for key in ["Enter a range", "All", "Use these pages"] { tab.click(role(:button, key)) }
  expect tab.texts(css(".tile[aria-pressed=true] .folio")) == ["1", "2", "3", "4", "5"]
}
