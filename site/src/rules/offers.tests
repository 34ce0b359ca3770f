import ../helpers/examples { booklet, sketch, skipping }
import ./layout { lay_out }

fn add_blank(page: PageNumber) -> Change { :set_blanks_before(page, 1) }

fn shortlisted(document: Document) -> List<(Change, Int)> {
  shortlist(offers(document)).map(offer => (offer.change, offer.extra_yen))
}

test "a blank anywhere between the cover and a split picture joins it" {
  document = booklet(7, [:pair(5)])
  changes = offers(document).map(offer => offer.change)
  expect changes == [add_blank(2), add_blank(3), add_blank(4), add_blank(5), :join_pictures]
  expect shortlisted(document) == [(add_blank(2), 0), (add_blank(5), 0)]
}

test "an offer that needs another sheet says what that costs for all the copies" {
  expect shortlisted(booklet(4, [:pair(3), :set_copies(3)]))
    == [(add_blank(2), 60), (add_blank(3), 60)]
}

test "no blank is offered that would split an earlier picture" {
  expect shortlisted(booklet(7, [:pair(2), :pair(5)])) == [(add_blank(4), 0), (add_blank(5), 0)]
}

test "when one blank would only trade one split for another, several are offered at once" {
  document = booklet(10, [:pair(3), :pair(6)])
  expect shortlisted(document) == [(Change.join_pictures, 0)]
  expect sketch(lay_out(document.after(:join_pictures))) == "1 2 _ 3 4 5 _ 6 7 8 9 10"
}

test "a blank that brings two color pages onto one side is offered as a saving" {
  expect shortlisted(booklet(7, [:set_color(2, true), :set_color(6, true)]))
    == [(add_blank(3), -40)]
}

test "a saving is put down to paper first, then to color, and then to a skipped side" {
  back_cover = Change.set_back_cover(true)
  expect saving_of(booklet(2), back_cover) is none
  expect saving_of(skipping(booklet(2)), back_cover) == :skipped_side
  expect saving_of(skipping(booklet(2, [:set_all_color(true)])), back_cover) == :color_side
  padded = booklet(4, [:set_color(1, true), :set_color(4, true), add_blank(2)])
  expect saving_of(padded, :set_blanks_before(2, 0)) == :sheet
}

test "nothing is offered when nothing would help" {
  expect offers(booklet(8, [:pair(4)])) == []
  expect offers(booklet(4, [:pair(2), :set_folding(:one_sided)])) == []
  expect offers(booklet(4, [:select_only([])])) == []
}

type Number = Int where 1 <= it <= 14
type Blanks = Int where 0 <= it <= 3

test "an offer joins every picture that blanks can join" (
  count: Number,
  pairs: List<Number>,
  blanks: List<(Number, Blanks)>,
  left_out: List<Number>,
  has_back_cover: Bool,
) {
  var document = booklet(count, [:set_back_cover(has_back_cover)])
  for first in pairs { document.apply(:pair(first)) }
  for (number, blank_count) in blanks { document.apply(:set_blanks_before(number, blank_count)) }
  for number in left_out.first_items(3) { document.apply(:set_selected(number, false)) }

  if shortlist(offers(document)).first() is some(offer) { document.apply(offer.change) }
  expect splits(document).all(split => split.cause is :left_out(_))
}

test "no offer saves money by giving up a color, a page or a picture" {
  document = booklet(5, [:set_color(1, true), :pair(3), :set_blanks_before(2, 2)])
  expect not offers(document).is_empty()
  for offer in offers(document) {
    pages = document.after(offer.change).pages.selected()
    expect pages.map(page => page.is_color) == [true, false, false, false, false]
    expect pages.map(page => page.half is not none) == [false, false, true, true, false]
  }
}
