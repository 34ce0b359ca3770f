// A small zine to try the page on, as the changes that make it from a new document.
import ./document { Change }

// Its second picture is split, as often happens in a first draft.
pub const sample_setup: List<Change> = [
  :rename("Night Train Cats"), :resize(10), :set_back_cover(true), :set_copies(5),
  :pair(2), :pair(5),
  :set_color(1, true), :set_color(2, true), :set_color(3, true),
  :set_color(5, true), :set_color(6, true), :set_color(10, true),
]
