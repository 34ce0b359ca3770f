// A small zine to try the page on.
import ./document { Change, Document }
import ./pages { Pages }

// Its second picture is split, as often happens in a first draft.
pub fn sample_zine(id: Int) -> Document {
  var zine = Document {
    id,
    name: "Night Train Cats",
    pages: Pages(10),
    has_back_cover: true,
    copies: 5,
  }

  changes: List<Change> = [:pair(2), :pair(5)]
  for change in changes { zine.apply(change) }
  for number in [1, 2, 3, 5, 6, 10] { zine.apply(:set_color(number, true)) }

  zine
}
