// What a list of pages means to the person who types or reads it. The claims in ranges.stet and
// listing.stet are judged against this, so it shares no code with them.

// The first and last page of "7", "1-8" or "14-", which may have spaces round their numbers.
pub spec fn range_in(part: [u8], page_count: Int) -> (Int, Int)? {
  (start, rest) = part.trim().cut('-')
  from = try start.trim().parse_digits(10)
  end = rest else return (from, from)
  if is_spaces(end) { (from, page_count) } else { (from, try end.trim().parse_digits(10)) }
}

pub spec fn is_spaces(text: [u8]) -> Bool {
  every c in utf8_chars(text) { is_blank_char(c) }
}

// Each part between commas is empty, or a range that runs forward inside the file.
pub spec fn makes_sense(text: [u8], page_count: Int) -> Bool {
  every part in text.parts(',') {
    is_spaces(part)
      or range_in(part, page_count) is some((from, to)) and 1 <= from <= to <= page_count
  }
}

pub spec fn names(text: [u8], number: Int, page_count: Int) -> Bool {
  text.parts(',').any(part => part_names(part, number, page_count))
}

pub spec fn part_names(part: [u8], number: Int, page_count: Int) -> Bool {
  not is_spaces(part) and range_in(part, page_count) is some((from, to)) and from <= number <= to
}

// The book that someone would make by following a line such as "1-4, blank, 7, 2 blanks". A blank
// is none.
pub spec fn as_followed(line: [u8]) -> [Int?] {
  if line.is_empty() { [] } else { line.parts(',').flat_map(part => pages_of(part.trim())) }
}

// What makes no sense comes out as page 0, which no file has.
pub spec fn pages_of(words: [u8]) -> [Int?] {
  if words == "blank" { return blank_pages(1) }
  (digits, noun) = words.cut(' ')
  if noun == some("blanks") and digits.parse_digits(10) is some(count) { return blank_pages(count) }
  if range_in(words, 0) is some((from, to)) and from <= to { return numbered_pages(from, to) }
  [some(0)]
}

pub spec fn blank_pages(count: Int) -> [Int?] { range_list(0, count).map(_ => none) }

pub spec fn numbered_pages(from: Int, to: Int) -> [Int?] {
  range_list(from, to + 1).map(number => some(number))
}
