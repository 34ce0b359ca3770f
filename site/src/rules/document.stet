// One document of an order, and every change that the customer can make to it.
import ./outcomes { is_outcome }
import ./pages { BlankCount, PageNumber, Pages }
import ./paper { Folding, Paper, Spine }

pub const max_copies = 99

pub type Copies = Int where 1 <= it <= max_copies

// Names one document, wherever a tab keeps or asks anything about it. Only an address goes by the
// id alone, and opens whichever document has that id now.
//
// A basket never gives out an id twice. But clearing the site's data leaves a new basket, whose ids
// begin again at 1, so each document also gets a random stamp. That's empty in one that was saved
// before there were stamps.
pub data Identity { id: Int, stamp: Text }

pub data Document {
  key id: Int,
  stamp: Text = "",
  name: Text = "",
  pages: Pages,
  paper: Paper = :b4,
  folding: Folding = :booklet,
  spine: Spine = :right,
  // Whether the blanks that fill up the last sheet go before the last page, and not after it.
  has_back_cover: Bool = false,
  copies: Copies = 1,
  // Whether the print file leaves out the blank sides that it can. See skipping.stet.
  skips_blank_sides: Bool = false,
}

// A booklet of eight pages, after the changes in `setup`.
pub fn Document.new(identity: Identity, setup: [Change]) -> Document {
  claim result.id == identity.id and result.stamp == identity.stamp

  var document = Document { id: identity.id, stamp: identity.stamp, pages: Pages(8) }
  for change in setup { document.apply(change) }

  document
}

pub fn Document.identity(self) -> Identity { Identity { id: @id, stamp: @stamp } }

pub type Change =
  | rename(Text)
  | resize(PageNumber)
  | lengthen(PageNumber)
  | select_only(List<PageNumber>)
  | set_selected(PageNumber, Bool)
  | set_color(PageNumber, Bool)
  | set_all_color(Bool)
  | pair(PageNumber)
  | unpair(PageNumber)
  | set_blanks_before(PageNumber, BlankCount)
  | set_back_cover(Bool)
  | join_pictures
  | set_paper(Paper)
  | set_folding(Folding)
  | set_spine(Spine)
  | set_copies(Copies)
  | set_skipping(Bool)

pub fn Document.apply(edit self, change: Change) {
  claim is_outcome(change, old self, self)
  claim @id == old @id and @stamp == old @stamp

  match change {
    :rename(name) => @name = name
    :resize(count) => @pages.resize(count)
    :lengthen(count) => @pages.resize(max(count, @pages.count()))
    :select_only(numbers) => @pages.select_only(numbers)
    :set_selected(number, is_selected) => @pages.set_selected(number, is_selected)
    :set_color(number, is_color) => @pages.set_color(number, is_color)
    :set_all_color(is_color) => @pages.set_all_color(is_color)
    :pair(first) => @pages.pair(first)
    :unpair(number) => @pages.unpair(number)
    :set_blanks_before(number, count) => @pages.set_blanks_before(number, count)
    :set_back_cover(has_back_cover) => @has_back_cover = has_back_cover
    :join_pictures => @join_pictures()
    :set_paper(paper) => @paper = paper
    :set_folding(folding) => @folding = folding
    :set_spine(spine) => @spine = spine
    :set_copies(copies) => @copies = copies
    :set_skipping(skips_blank_sides) => @skips_blank_sides = skips_blank_sides
  }
}

fn Document.join_pictures(edit self) {
  // A back cover faces nothing, so it can't be half of a picture.
  if @pages.is_last_in_picture() { @has_back_cover = false }
  @pages.align_pictures()
}

// The document as it would be after a change.
pub fn Document.after(self, change: Change) -> Document {
  claim is_outcome(change, self, result)

  var changed = copy self
  changed.apply(change)
  changed
}

pub fn Document.title(self) -> Text {
  if @name.is_blank() { "Untitled" } else { @name.trim() }
}
