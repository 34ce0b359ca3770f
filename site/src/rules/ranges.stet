// Reads page ranges, such as "1-8, 11, 14-".
import unicode
import ./notation { makes_sense, names, part_names, range_in }
import ./pages { PageNumber }

pub type Mistake =
  | unreadable(part: Text)
  | no_such_page(number: Int)
  | backwards(from: Int, to: Int)

// Returns each page that's named once, in file order, however the ranges overlap.
pub fn parse(text: Str, page_count: PageNumber) -> List<PageNumber> {
  claim succeeds == makes_sense(respell(text), page_count)
  claim if succeeds {
    every number in result { number <= page_count }
  }

  claim if succeeds {
    every number: PageNumber {
      result.has(number) == names(respell(text), number, page_count)
    }
  }

  claim if succeeds {
    every i in 1..result.size { result[i - 1] < result[i] }
  }

  named = parse_parts(respell(text), page_count)
  all_pages = List<PageNumber>.filled_by(page_count, i => i + 1)
  prove every number: PageNumber {
    if is_within(named, number) { number <= page_count and all_pages[number - 1] == number }
  }

  all_pages.filter(number => is_within(named, number))
}

// A Japanese keyboard gives full-width digits, and commas and dashes of its own.
fn respell(text: Str) -> Text {
  var plain = ""
  for letter in text.chars { plain.add(respell_letter(letter)) }

  plain = plain.replace("、", ",")
  for dash in ["\u{2010}", "–", "—", "\u{2015}", "−", "ー", "〜", "~"] {
    plain = plain.replace(dash, "-")
  }

  plain
}

// A sign such as ② is a whole number, so it's set apart. Otherwise "①②" would be page 12.
fn respell_letter(letter: Char) -> Text {
  plain = unicode.nfkc("{letter}")
  is_digit = letter is '0'..='9' | '０'..='９'
  if not is_digit and plain.bytes.any(byte => byte.is_digit()) { " {plain} " } else { plain }
}

fn parse_parts(plain: Str, page_count: PageNumber) -> List<(Int, Int)> {
  claim succeeds == makes_sense(plain, page_count)
  claim if succeeds {
    every number: PageNumber {
      is_within(result, number) == names(plain, number, page_count)
    }
  }

  var named = List<(Int, Int)>()
  parts = plain.split(',').list()
  for at, part in parts {
    invariant every number: PageNumber {
      is_within(named, number) == parts[..at].any(done => part_names(done, number, page_count))
    }

    if not part.is_blank() { named.push(parse_part(part, page_count)) }
  }

  named
}

fn is_within(ranges: [(Int, Int)], number: Int) -> Bool {
  ranges.any(((from, to)) => from <= number <= to)
}

// A range with no end, such as "14-", runs to the last page.
fn parse_part(typed: Str, page_count: PageNumber) -> (Int, Int) {
  claim succeeds
    == (range_in(typed, page_count) is some((from, to)) and 1 <= from <= to <= page_count)
  claim if succeeds { result == range_in(typed, page_count) }

  part = typed.trim()
  (start, rest) = part.cut('-')
  from = start.trim().parse_digits(10) else fail Mistake.unreadable(part)
  to: Int = match rest {
    none => from
    some(end) if end.is_blank() => page_count
    some(end) => end.trim().parse_digits(10) else fail Mistake.unreadable(part)
  }

  for number in [from, to] {
    if not (1 <= number <= page_count) { fail Mistake.no_such_page(number) }
  }

  if from > to { fail Mistake.backwards(from, to) }
  (from, to)
}
