// Writes lists of pages, such as "1-4, blank, 7, 2 blanks". People edit their own file from these.
import ./document { Document }
import ./folded { as_read }
import ./layout { Slot, lay_out, only_selected_pages_are_placed }
import ./notation { as_followed, blank_pages, is_spaces, numbered_pages, pages_of, range_in }
import ./pages { Page, PageNumber }
import ./paper { Paper }
import ./price
import ./sheets { Side, impose }
import ./skipping { printed_sides }

// With its blanks, the new file can have more pages than a PageNumber allows.
type Number = Int where it >= 1
data Span { from: Number, to: Number } where from <= to
type Count = Int where it >= 1
type Run = pages(Span) | blanks(Count)

pub fn page_order(document: Document) -> Text {
  claim as_followed(result) == as_read(impose(document), document.spine).map(label)

  write_out(lay_out(document).map(slot => slot.number()))
}

// This doesn't use `Slot.number`, since a slip there would be in both the line and its claim.
spec fn label(slot: Slot) -> Int? {
  if slot is :page(page) { page.number } else { none }
}

// The pages to print in color. It's empty if there are none.
pub fn in_color(document: Document) -> Text {
  claim as_followed(result)
    == document.pages.selected().filter(page => page.is_color).map(page => some(Int(page.number)))

  write(document.pages.selected().filter(page => page.is_color).map(page => page.number))
}

// The same pages, as they're numbered in the file that comes of following the page order.
pub fn in_color_in_new_file(document: Document) -> Text {
  claim as_followed(result) == color_places(as_followed(page_order(document)), document.pages.all)

  slots = lay_out(document)
  spec new_file = slots.map(label)
  var numbers = List<Number?>()
  for at, slot in slots {
    invariant numbers == color_places(new_file[..at], document.pages.all)

    proof only_selected_pages_are_placed(document, at)
    if slot is :page(page) and page.is_color { numbers.push(at + 1) }
  }

  write_out(numbers)
}

// Where the color pages are, counting from 1, in a file that's made of these pages and blanks.
spec fn color_places(new_file: [Int?], pages: [Page]) -> [Int?] {
  last = new_file.last() else return []
  earlier = color_places(new_file[..new_file.size - 1], pages)
  is_color = last is some(number) and pages.get(number - 1)?.is_color == true
  if is_color { earlier + [some(new_file.size)] } else { earlier }
}

// The pages of the print file that are priced as color. It's empty if there are none.
pub fn color_sides(document: Document) -> Text {
  claim as_followed(result) == priced_as_color(printed_sides(document), document.paper)

  sides = printed_sides(document)
  var numbers = List<Number?>()
  for at, side in sides {
    if price.is_color(side) { numbers.push(at + 1) }
  }

  write_out(numbers)
}

// Where the sides that cost the color price are, counting from 1.
spec fn priced_as_color(sides: [Side], paper: Paper) -> [Int?] {
  last = sides.last() else return []
  earlier = priced_as_color(sides[..sides.size - 1], paper)
  if price.side_yen(last, paper) == paper.color_yen {
    earlier + [some(sides.size)]
  } else {
    earlier
  }
}

// Writes ascending page numbers as the fewest ranges.
pub fn write(numbers: [PageNumber]) -> Text {
  claim as_followed(result) == numbers.map(number => some(Int(number)))

  write_out(numbers.map(number => some(number)))
}

// A blank is none.
fn write_out(entries: [Number?]) -> Text {
  claim as_followed(result) == entries

  all = runs(entries)
  var line = ""
  for at, run in all {
    invariant as_followed(line) == all[..at].flat_map(entries_of)

    words = write_run(run)
    proof reads_on(line, words)
    line = if at == 0 { words } else { "{line}, {words}" }
  }

  line
}

fn runs(entries: [Number?]) -> List<Run> {
  claim result.flat_map(entries_of) == entries

  var all = List<Run>()
  for at, entry in entries {
    invariant all.flat_map(entries_of) == entries[..at]

    if all.last() is some(last) and extended(last, entry) is some(longer) {
      prove all == all[..all.size - 1] + [last]
      all[all.size - 1] = longer
    } else {
      all.push(run_of(entry))
    }
  }

  all
}

fn run_of(entry: Number?) -> Run {
  claim entries_of(result) == [entry]

  if entry is some(number) { :pages(Span { from: number, to: number }) } else { :blanks(1) }
}

// Returns none if the entry doesn't carry on from the run.
fn extended(run: Run, entry: Number?) -> Run? {
  claim if result is some(longer) { entries_of(longer) == entries_of(run) + [entry] }

  match (run, entry) {
    (:pages(span), some(number)) if number - 1 == span.to => Run.pages(Span { ..span, to: number })
    (:blanks(count), none) => Run.blanks(count + 1)
    else => none
  }
}

spec fn entries_of(run: Run) -> [Int?] {
  match run {
    :pages(span) => numbered_pages(span.from, span.to)
    :blanks(count) => blank_pages(count)
  }
}

fn write_run(run: Run) -> Text {
  claim pages_of(result.trim()) == entries_of(run)
  claim not result.is_empty() and not result.has(',')

  proof if run is :pages(span) { span_reads_back(span.from, span.to) }
  proof if run is :blanks(count) { blanks_read_back(count) }

  match run {
    :pages(Span { from, to }) => if from == to { "{from}" } else { "{from}-{to}" }
    :blanks(1) => "blank"
    :blanks(count) => "{count} blanks"
  }
}

proof fn reads_on(line: [u8], words: [u8]) {
  require not words.is_empty() and not words.has(',')
  claim as_followed(words) == pages_of(words.trim())
  claim if not line.is_empty() {
    as_followed(line + ", " + words) == as_followed(line) + pages_of(words.trim())
  }

  parts_one(words, ',')
  parts_join(line, ',', " " + words)
  prove line + ", " + words == line + [','] + (" " + words)
  prove (" " + words).trim() == words.trim()
}

proof fn span_reads_back(from: Number, to: Number) {
  require from <= to
  claim pages_of("{from}".trim()) == numbered_pages(from, from)
  claim pages_of("{from}-{to}".trim()) == numbered_pages(from, to)

  number_reads_back(from, 0)
  number_reads_back(to, 0)
  cut_join("{from}", '-', "{to}")
  prove "{from}".trim() == "{from}"
  prove "{from}-{to}".trim() == "{from}-{to}"
  prove range_in("{from}", 0) == some((from, from))
  prove not is_spaces("{to}")
  prove range_in("{from}-{to}", 0) == some((from, to))
}

proof fn blanks_read_back(count: Count) {
  claim pages_of("{count} blanks".trim()) == blank_pages(count)

  number_reads_back(count, 0)
}
