// Phrases that several screens use.
import ./rules/document { Document }

pub fn yen(amount: Int) -> Text { "¥{amount.with_commas()}" }

pub fn format_of(document: Document) -> Text {
  paper = document.paper
  match document.folding {
    :booklet => "{paper.folded_label} booklet, folded from {paper.label}"
    :two_sided => "{paper.label}, two-sided"
    :one_sided => "{paper.label}, one-sided"
  }
}
