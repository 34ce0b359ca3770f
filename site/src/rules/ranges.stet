// Reads and writes page ranges, such as "1-8, 11, 14-".
import unicode
import ./pages { PageNumber }

pub type Mistake =
  | unreadable(part: Text)
  | no_such_page(number: Int)
  | backwards(from: Int, to: Int)

// Returns each page that's named once, in file order, however the ranges overlap.
pub fn parse(text: Str, page_count: PageNumber) -> List<PageNumber> {
  claim if succeeds {
    every number in result { number <= page_count }
  }

  var named = List<(Int, Int)>()
  plain = respell(text)
  for part in plain.split(',') {
    if not part.is_blank() { named.push(parse_part(part.trim(), page_count)) }
  }

  all_pages = List<PageNumber>.filled_by(page_count, i => i + 1)
  all_pages.filter(number => named.any(((from, to)) => from <= number <= to))
}

// A Japanese keyboard gives full-width digits, and commas and dashes of its own.
fn respell(text: Str) -> Text {
  var plain = unicode.nfkc(text).replace("、", ",")
  for dash in ["–", "—", "−", "ー", "〜", "~"] { plain = plain.replace(dash, "-") }

  plain
}

// A range with no end, such as "14-", runs to the last page.
fn parse_part(part: Str, page_count: PageNumber) -> (Int, Int) {
  (start, rest) = part.cut('-')
  from = start.trim().parse_digits(10) else fail Mistake.unreadable(part)
  to: Int = match rest {
    none => from
    some(end) if end.is_blank() => page_count
    some(end) => end.trim().parse_digits(10) else fail Mistake.unreadable(part)
  }

  for number in [from, to] {
    if not (1 <= number <= page_count) { fail Mistake.no_such_page(number) }
  }

  if from > to { fail Mistake.backwards(from, to) }
  (from, to)
}

// Writes ascending page numbers as the fewest ranges.
pub fn write(numbers: [PageNumber]) -> Text {
  var runs = List<(Int, Int)>()
  for number in numbers {
    if edit runs.last() is some(run) and run.1 + 1 == number {
      run.1 = number
    } else {
      runs.push((number, number))
    }
  }

  runs.map(((from, to)) => if from == to { "{from}" } else { "{from}-{to}" }).join(", ")
}
