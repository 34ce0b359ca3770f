import ../helpers/examples {
  FileMarks, booklet, card, class_notes, handout, marked_booklet, mended_sample, sample_zine,
  skipping,
}
import ./document { Change }
import ./paper { Folding }

// Writes each side as its pages from left to right, with "_" for white, as in "1 10" or "_ 2".
fn sides_of(document: Document) -> List<Text> {
  plan_of(document).sides
    .map(side => side.map(imprint => if imprint is some(it) { "{it.page}" } else { "_" }).join(" "))
}

fn pages_where(document: Document, is_wanted: fn(Imprint) -> Bool) -> List<PageNumber> {
  imprints = plan_of(document).sides.flat_map(side => side.filter_map(imprint => imprint))
  imprints.filter(is_wanted).map(imprint => imprint.page).sorted()
}

fn at_fold(document: Document) -> List<PageNumber> { pages_where(document, it => it.touches_fold) }

test "a booklet has both sides of each sheet, with either spine" {
  expect sides_of(mended_sample()) == ["1 10", "_ 2", "3 9", "8 4", "_ 7", "6 5"]
  expect sides_of(mended_sample().after(:set_spine(:left)))
    == ["10 1", "2 _", "9 3", "4 8", "7 _", "5 6"]
  expect sides_of(sample_zine()) == ["1 10", "_ 2", "3 _", "9 4", "5 8", "7 6"]
  expect sides_of(booklet(1)) == ["1 _", "_ _"]
  expect sides_of(booklet(1, [:select_only([])])) == []
}

test "flat sheets have a side for each page, and one-sided ones no blanks" {
  expect sides_of(handout()) == ["1", "3", "_", "4", "5", "_"]
  expect sides_of(handout().after(:set_folding(:one_sided))) == ["1", "3", "4", "5"]
}

test "a blank last side is skipped, and one that's half white isn't" {
  expect sides_of(class_notes()) == ["1", "2", "3", "_"]
  expect sides_of(skipping(class_notes())) == ["1", "2", "3"]
  expect sides_of(card()) == ["1 2", "_ _"]
  expect sides_of(skipping(card())) == ["1 2"]
  expect sides_of(skipping(booklet(2))) == ["1 _", "_ 2"]
  expect plan_of(skipping(mended_sample())) == plan_of(mended_sample())
}

test "a blank side stays if the book would come out wrong without it" {
  // Page 4 would be on the front of its sheet.
  expect sides_of(skipping(handout())) == ["1", "3", "_", "4", "5"]

  // Pages 2 and 5 would be on the back of the cover.
  expect sides_of(skipping(booklet(6, [:set_back_cover(true), :set_blanks_before(2, 1)])))
    == ["1 6", "_ _", "2 5", "4 3"]

  // The book would be a sheet short.
  expect sides_of(skipping(card().after(:set_blanks_before(2, 3)))) == ["1 2", "_ _", "_ _"]
  expect sides_of(skipping(booklet(4, [:set_folding(:two_sided), :set_blanks_before(3, 2)])))
    == ["1", "2", "_", "_", "3", "4"]
}

// The sheets that a machine makes of a file, each with its front and then its back.
fn run_off(file: [Text], folding: Folding) -> List<Text> {
  if folding == :one_sided { return file.list() }
  white: Text = if folding == :booklet { "_ _" } else { "_" }
  file.chunks(2).map(sheet => "{sheet[0]} / {sheet.get(1) else white}")
}

test "skipping gives the same sheets, and leaves no side that they could do without" (
  file: FileMarks,
  folding: Folding,
  has_back_cover: Bool,
) {
  document = Document { ..marked_booklet(file), folding, has_back_cover }
  (sheets, sides) = (run_off(sides_of(document), folding), sides_of(skipping(document)))
  expect run_off(sides, folding) == sheets
  for from in 0..sides.size {
    for to in from + 1..=sides.size {
      expect run_off(sides[..from] + sides[to..], folding) != sheets
    }
  }
}

test "a page is gray unless it's marked, even beside a color page" {
  expect pages_where(mended_sample(), it => it.ink == :gray) == [4, 7, 8, 9]
}

test "just the halves that face each other in a booklet touch the fold" {
  expect at_fold(mended_sample()) == [2, 3, 5, 6]
  expect at_fold(sample_zine()) == [2, 3]
  expect at_fold(mended_sample().after(:set_selected(6, false))) == [2, 3]
  expect at_fold(mended_sample().after(:set_folding(:two_sided))) == []
}

test "a change that the file wouldn't show leaves its plan as it was" {
  unseen: List<Change> = [
    :rename("Minutes"), :set_copies(8), :set_spine(:left), :set_color(2, true), :pair(3),
    :set_blanks_before(2, 1),
  ]
  expect unseen.filter(change => plan_of(handout().after(change)) != plan_of(handout())) == []

  // A blank in place of a filler is as white, and a split picture's halves don't move.
  expect plan_of(sample_zine().after(:set_blanks_before(10, 1))) == plan_of(sample_zine())
  expect plan_of(sample_zine().after(:unpair(5))) == plan_of(sample_zine())
}

test "a change that the file would show changes its plan" {
  seen: List<Change> = [
    :set_paper(:a4), :set_folding(:two_sided), :set_spine(:left), :resize(11),
    :set_selected(8, false), :set_color(9, true), :unpair(2), :set_blanks_before(8, 1),
    :set_back_cover(false),
  ]
  expect seen.filter(change => plan_of(mended_sample().after(change)) == plan_of(mended_sample()))
    == []
}
