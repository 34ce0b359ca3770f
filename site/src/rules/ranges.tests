import ./listing { write }

expect parse("1-3, 7, 9-", 10) == [1, 2, 3, 7, 9, 10]
expect parse("8, 2-4, 3 - 5,,", 10) == [2, 3, 4, 5, 8]
expect parse("１〜３、５，７ー８", 10) == [1, 2, 3, 5, 7, 8]
expect parse(" ", 10) == []

expect parse("1, 11", 10) fails Mistake.no_such_page(11)
expect parse("9-11", 10) fails Mistake.no_such_page(11)
expect parse("11-", 10) fails Mistake.no_such_page(11)
expect parse("0-3", 10) fails Mistake.no_such_page(0)
expect parse("6-2", 10) fails Mistake.backwards(6, 2)
expect parse("1, cover", 10) fails Mistake.unreadable("cover")
expect parse("1 2", 20) fails Mistake.unreadable("1 2")
expect parse("1-2-3", 10) fails Mistake.unreadable("1-2-3")
expect parse("-3", 10) fails Mistake.unreadable("-3")
expect parse("99999999999999999999", 10) fails Mistake.unreadable(_)

test "circled or raised numbers never run together into another page's number" {
  expect parse("①-③、⑩", 20) == [1, 2, 3, 10]
  expect parse(each("①②", "1②", "①２", "1²"), 20) fails Mistake.unreadable(_)
}

// The first two are a Japanese keyboard's own hyphen and dash. The last sign is a two and a comma.
test "a Japanese hyphen or dash makes a range, and a sign's digit joins no other" {
  expect parse(each("1\u{2010}3", "1\u{2015}3"), 20) == [1, 2, 3]
  expect parse("1\u{1f103}", 20) fails Mistake.unreadable(_)
}

test "what's written reads back" (chosen: List<PageNumber>) {
  var numbers = chosen.sorted()
  numbers.dedup()
  expect parse(write(numbers), 120) == numbers
}

test "any text is read or refused" (text: Text, page_count: PageNumber) {
  numbers = parse(text, page_count) catch _ { return }
  expect numbers.is_sorted()
}

fn full_width(number: PageNumber) -> Text {
  var digits = ""
  for digit in "{number}".bytes { digits.push_char(Char(0xff10 + Int(digit - '0'))) }

  digits
}

// All five in the Japanese character set, JIS X 0208, as either Windows or a Mac gives them, and
// then the plain and half-width ones.
const dashes: List<Text> = [
  "ー",
  "\u{2015}",
  "—",
  "\u{2010}",
  "〜",
  "～",
  "−",
  "－",
  "-",
  "–",
  "~",
  "ｰ",
]

// The claims on `parse` begin after `respell`, so this covers what they leave out.
test "a range is read alike from any keyboard" (a: PageNumber, b: PageNumber, single: PageNumber) {
  (from, to) = (min(a, b), max(a, b))
  all_pages = List<PageNumber>.filled_by(120, i => i + 1)
  expected = all_pages.filter(number => from <= number <= to or number == single)
  for dash in dashes {
    for comma in [",", ", ", "，", "、", "､", "、　"] {
      expect parse("{from}{dash}{to}{comma}{single}", 120) == expected
      expect parse("{full_width(single)}{comma}{full_width(from)}{dash}{full_width(to)}", 120)
        == expected
    }
  }
}

test "no sign but a digit turns the page number beside it into another" {
  set_time_limit(120s)
  for code in 0..0x20000 {
    if 0xd800 <= code <= 0xdfff or Char(code) is '0'..='9' | '０'..='９' { continue }
    for text in ["1{Char(code)}", "{Char(code)}1"] {
      numbers = parse(text, 120) catch _ { continue }
      expect numbers.has(1)
    }
  }
}
