// The pages of a document's file, and what the customer has said about each one.
import json { Json }
import ./outcomes { begins_whole_picture, ends_in_picture, is_realigned, may_become }

pub const max_pages = 120

// A fourth blank in a row would be a whole sheet of nothing.
pub const max_blanks = 3

pub type PageNumber = Int where 1 <= it <= max_pages
pub type BlankCount = Int where 0 <= it <= max_blanks

// Which half of a two-page picture a page is, in reading order.
pub type Half = first | second

pub data Page {
  key number: PageNumber,
  is_selected: Bool = true,
  is_color: Bool = false,
  half: Half? = none,
  blanks_before: BlankCount = 0,
}

pub type Pages { pub readonly all: List<Page> }
  claim 1 <= @all.size <= max_pages
  claim every i, page in @all { page.number == i + 1 }
  // A picture is two neighboring pages, and no page is in two pictures.
  claim @all[0].half != :second and @all[@all.size - 1].half != :first
  claim every i in 1..@all.size { (@all[i - 1].half == :first) == (@all[i].half == :second) }

pub Pages is Json

pub fn Pages.new(count: PageNumber) -> Pages {
  claim result.all.size == count
  claim every page in result.all { page == Page { number: page.number } }

  Pages { all: List.filled_by(count, i => Page { number: i + 1 }) }
}

pub fn Pages.count(self) -> PageNumber { @all.size }

// The pages to print, in reading order.
pub fn Pages.selected(self) -> List<Page> {
  claim every page in @all { result.has(page) == page.is_selected }
  claim every page in result { @all.has(page) }
  claim every later in 0..result.size {
    every earlier in 0..later { result[earlier].number < result[later].number }
  }

  @all.filter(page => page.is_selected)
}

// Whether the last two pages to print are one picture.
pub fn Pages.is_last_in_picture(self) -> Bool {
  claim result == ends_in_picture(@all)

  @selected() is [.., first, last] and first.half == :first and last.number == first.number + 1
}

// The pages that remain keep their marks, except for a picture that loses its second half.
pub fn Pages.resize(edit self, count: PageNumber) {
  claim @all.size == count

  @all = List.filled_by(count, i => {
    page = @all.get(i) else return Page { number: i + 1 }
    if i == count - 1 and page.half == :first { Page { ..page, half: none } } else { page }
  })
}

pub fn Pages.select_only(edit self, numbers: [PageNumber]) {
  claim @all == (old @all).map(page => Page { ..page, is_selected: numbers.has(page.number) })

  @all = @all.map(page => Page { ..page, is_selected: numbers.has(page.number) })
}

pub fn Pages.set_all_color(edit self, is_color: Bool) {
  @all = @all.map(page => Page { ..page, is_color })
}

// The methods below ignore a page that isn't there, since another tab may have shortened the file.

pub fn Pages.set_selected(edit self, number: PageNumber, is_selected: Bool) {
  if number <= @all.size { @all[number - 1].is_selected = is_selected }
}

pub fn Pages.set_color(edit self, number: PageNumber, is_color: Bool) {
  if number <= @all.size { @all[number - 1].is_color = is_color }
}

pub fn Pages.set_blanks_before(edit self, number: PageNumber, count: BlankCount) {
  if number <= @all.size { @all[number - 1].blanks_before = count }
}

// Makes one picture of this page and the next, in place of any that either was in.
pub fn Pages.pair(edit self, first: PageNumber) {
  claim if first < @all.size { @all[first - 1].half == :first }

  if first >= @all.size { return }
  @unpair(first)
  @unpair(first + 1)
  @all[first - 1].half = :first
  @all[first].half = :second
}

// Takes apart the picture that this page is either half of.
pub fn Pages.unpair(edit self, number: PageNumber) {
  if number > @all.size { return }
  first = match @all[number - 1].half {
    some(:first) => number
    some(:second) => number - 1
    none => return
  }

  @all[first - 1].half = none
  @all[first].half = none
}

// Moves each picture onto facing pages, with one blank more or fewer just before it, and none
// between its halves.
pub fn Pages.align_pictures(edit self) {
  claim is_realigned(old @all, @all)
  claim every i in 0..@all.size { is_aligned(@all, i) }

  spec were = @all
  var position = 0
  for i in 0..@all.size {
    // The pages behind are finished.
    invariant every done in 0..i {
      may_become(were, done, @all[done]) and is_aligned(@all, done)
    }

    invariant position == room_for(@all[..i])

    // Those ahead are untouched, apart from the second half of a picture that has just begun.
    invariant every ahead in i..were.size {
      @all[ahead]
        == if ahead == i and begins_whole_picture(were, i - 1) {
          Page { ..were[i], blanks_before: 0 }
        } else {
          were[ahead]
        }
    }

    if not @all[i].is_selected { continue }
    if @all[i].half == :first and @all[i + 1].is_selected {
      blanks = @all[i].blanks_before
      if (position + blanks) % 2 == 0 {
        @all[i].blanks_before = if blanks > 0 { blanks - 1 } else { 1 }
      }

      @all[i + 1].blanks_before = 0
    }

    position += @all[i].blanks_before + 1
  }
}

// How many pages of a two-sided book these take, with their blanks.
pub spec fn room_for(pages: [Page]) -> Int {
  pages.sum(page => if page.is_selected { page.blanks_before + 1 } else { 0 })
}

// Any picture that begins here is on the back of a leaf.
pub spec fn is_aligned(all: [Page], i: Int) -> Bool {
  if begins_whole_picture(all, i) {
    (room_for(all[..i]) + all[i].blanks_before) % 2 == 1
  } else {
    true
  }
}
