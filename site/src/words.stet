// Phrases that several screens use.
import ./rules/document { Change, Document }
import ./rules/offers { blanks_cover }
import ./rules/pictures { Split }

pub fn yen(amount: Int) -> Text { "¥{amount.with_commas()}" }

pub fn format_of(document: Document) -> Text {
  paper = document.paper
  match document.folding {
    :booklet => "{paper.folded_label} booklet, folded from {paper.label}"
    :two_sided => "{paper.label}, two-sided"
    :one_sided => "{paper.label}, one-sided"
  }
}

// The print file's sides are already arranged, so the machine mustn't arrange or scale them again.
pub fn machine_settings(document: Document) -> Text {
  sides = match document.folding {
    :booklet => "two-sided, flip on the short edge"
    :two_sided => "two-sided, flip on the long edge"
    :one_sided => "one-sided"
  }

  "{document.paper.label}, {sides}, actual size, booklet mode off"
}

pub fn picture_name(first: Int) -> Text { "{first}–{first + 1}" }

pub fn explain_split(split: Split) -> Text {
  problem = match split.cause {
    :page_turn => "are split by a page turn"
    :blank_between => "have a blank between them"
    :left_out(number) => "are one picture, but page {number} is left out"
    :one_sided => "can't face each other on one-sided sheets"
  }

  "Pages {picture_name(split.first)} {problem}."
}

// For the button that makes this change.
pub fn cover_warning(document: Document, change: Change) -> Text? {
  if blanks_cover(document, change) { "The front cover will be blank" } else { none }
}

pub fn assembly(document: Document) -> Text {
  match document.folding {
    :booklet =>
      "Stack them in order with the insides up and sheet 1 at the bottom, then fold them together."
    :two_sided =>
      "Stack them in order with sheet 1 on top, then staple the {document.spine.name} edge."
    :one_sided => "They come out ready to use."
  }
}
