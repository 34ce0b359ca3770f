import test_tabs { css }
import ./helpers/visits { enter, go_to, open_sample, order_sample, sample_copies, saved_by }

with test_tabs

test "a number of copies that's out of range is refused" {
  tab = order_sample()
  for typed in ["0", "100"] {
    tab.type(sample_copies, typed)
    tab.press("enter")
    expect tab.value(sample_copies) == "5"
  }

  expect tab.screen().contains("{sample_copies} must be from 1 to 99.")
}

test "a mistyped number of copies is answered with the range, and put back" {
  tab = order_sample()
  enter(tab, sample_copies, each("1.5", "abc", ""))
  expect tab.value(sample_copies) == "5" and tab.texts(css(".total strong")) == ["¥1,300"]
  expect tab.has_text(css(".toast"), "{sample_copies} must be from 1 to 99.")
  tab.click("Dismiss")
  expect not tab.screen().contains("Dismiss")
}

test "a mistyped length is answered in the same way" {
  tab = open_sample()
  go_to(tab, "Pages")
  enter(tab, "Pages in the file", "2.5")
  expect tab.value("Pages in the file") == "10"
  expect tab.has_text(css(".toast"), "Pages in the file must be from 1 to 120.")
}

test "full-width digits are a number" {
  tab = order_sample()
  enter(tab, sample_copies, "１２")
  expect tab.texts(css(".sum")) == ["¥3,120 12 copies"]
}

table Key  | text: Str  | digit: Int? {
  zero     | "0"        | 0
  one      | "1"        | 1
  nine     | "9"        | 9
  wide_two | "２"       | 2
  arabic   | "٣"        | 3
  space    | " "        | none
  wide_gap | "\u{3000}" | none
  point    | "."        | none
  comma    | ","        | none
  minus    | "-"        | none
  letter   | "e"        | none
  circled  | "②"        | none
  squared  | "²"        | none
}

type Keys = List<Key> where it.size <= 4
type Exit = enter | tab

// A whole number is digits, with nothing round them but spaces.
fn number_of(keys: [Key]) -> Int? {
  match keys {
    [] => none
    [:space | :wide_gap, ..] => number_of(keys[1..])
    [.., :space | :wide_gap] => number_of(keys[..keys.size - 1])
    else => {
      var number = 0
      for key in keys { number = number * 10 + (try key.digit) }
      number
    }
  }
}

test "whatever is entered, the field ends up with the number in force, or says the range" (
  keys: Keys,
  is_copies: Bool,
  exit: Exit,
) {
  set_time_limit(120s)
  (field, was, most) = if is_copies {
    (sample_copies, 5, 99)
  } else {
    ("Pages in the file", 10, 120)
  }

  tab = order_sample()
  if not is_copies { tab.visit("/?document=1&step=pages") }
  tab.type(field, keys.map(key => key.text).join(""))
  tab.press(exit.name)

  (wanted, notices): (Int, List<Text>) = if number_of(keys) is some(typed) and 1 <= typed <= most {
    (typed, [])
  } else {
    (was, ["{field} must be from 1 to {most}. ×"])
  }

  saved = saved_by(tab).documents[0]
  expect wanted == if is_copies { Int(saved.copies) } else { Int(saved.pages.count()) }
  expect tab.value(field) == "{wanted}"
  expect tab.texts(css(".toast, #notices")) == notices
}
