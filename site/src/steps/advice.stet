// Warns of split pictures, and offers the changes that would help.
import icons
import ../notice { AllClear, Warning }
import ../rules/document { Change, Document }
import ../rules/offers { Offer, Saving, saving_of, shortlist }
import ../rules/pictures { Split }
import ../words { cover_warning, explain_split, picture_name, yen }

// Any more would push the offers out of sight.
const warnings_shown = 3

pub view Advice(document: Document, found: [Split], helpful: [Offer], on.change: Change) {
  <aside class="advice">
    <div class="warnings" role="status">
      for split in found.first_items(warnings_shown) {
        <Warning text={explain_split(split)}>
          if split.cause is :left_out(number) {
            bring_back = Change.set_selected(number, true)
            <button on.click={on.change(bring_back)}>
              <span>
                "Print page {number} too"
                <CoverWarning document={document} change={bring_back}/>
              </span>
            </button>
          }
        </Warning>
      }
      if found.size > warnings_shown {
        <p class="muted">"And {found.size - warnings_shown} more, marked on the pages."</p>
      }
      if found.is_empty() {
        <AllClear icon={icons.circle_check} text="No pictures are split."/>
      }
    </div>
    for i, offer in shortlist(helpful) key i {
      <button class="offer" on.click={on.change(offer.change)}>
        <span>
          <strong>{describe(offer.change, document)}</strong>" "
          <small>{benefit(offer, document)}</small>
          <CoverWarning document={document} change={offer.change}/>
        </span>
        " "
        <span class="difference" class.dearer={offer.extra_yen > 0}>
          {difference(offer.extra_yen)}
        </span>
      </button>
    }
    if document.folding != :one_sided and document.pages.selected() is [_, .., last] {
      <label class="panel setting back-cover">
        <input
          type="checkbox"
          role="switch"
          checked={document.has_back_cover}
          on.change={on.change(:set_back_cover(checked))}
        />
        <span>"Page {last.number} is the back cover, so fillers go before it"</span>
      </label>
    }
  </aside>
}

view CoverWarning(document: Document, change: Change) {
  if cover_warning(document, change) is some(warning) {
    " "<span class="cover-warning danger">{warning}</span>
  }
}

fn describe(change: Change, document: Document) -> Text {
  match change {
    :set_blanks_before(number, count) if count < document.pages.all[number - 1].blanks_before =>
      "Take out a blank before page {number}"
    :set_blanks_before(number, _) => "Put a blank before page {number}"
    :set_back_cover(_) => "Make the last page the back cover"
    _ if document.after(change).has_back_cover != document.has_back_cover =>
      "Move the blanks, and do without a back cover"
    else => "Move the blanks for me"
  }
}

// An offer that joins pictures names a saving only if that's a skipped side.
fn benefit(offer: Offer, document: Document) -> Text {
  var reasons: List<Text> = match offer.joins[..] {
    [] => []
    [first] => ["Joins pages {picture_name(first)}"]
    else => ["Joins {offer.joins.size} pictures"]
  }

  if saving_of(document, offer.change) is some(saving)
      and (offer.joins.is_empty() or saving == :skipped_side) {
    reasons.push(describe_saving(saving))
  }

  reasons.join(" · ")
}

table describe_saving(saving: Saving) -> Str {
  :sheet        => "Needs less paper"
  :color_side   => "Needs fewer color sides"
  :skipped_side => "Skips a blank side"
}

fn difference(extra: Int) -> Text {
  if extra == 0 { "Same price" } else if extra > 0 { "+{yen(extra)}" } else { "Save {yen(-extra)}" }
}
