// The step that shows the book lying open at every page, and places its blanks.
import icons { Icon }
import ../book/face { Face }
import ../rules/document { Change, Document }
import ../rules/layout { Slot, lay_out }
import ../rules/leaves { in_view, leaves }
import ../rules/offers { Offer, offers }
import ../rules/pages { Page, max_blanks }
import ../rules/pictures { Split, splits }
import ../words { cover_warning }
import ./advice { Advice }

pub view BlanksStep(document: Document, on.change: Change) {
  live all = leaves(document)
  live found = splits(document)
  live helpful = offers(document)

  <p class="lead">{count_pages(document)}</p>
  <div class="desk">
    <div class="openings spine-{document.spine.name}">
      for turned in 0..=@all.size {
        slots = in_view(@all, turned)
        if slots.is_empty() { continue }
        <div class="opening" class.front={turned == 0}>
          for i, slot in slots key i {
            <div class="slot" class.broken={@found.any(split => split.has(slot))}>
              <div class="sheet"><Face slot={slot} document={document}/></div>
              if document.folding != :one_sided {
                <SlotButton
                  slot={slot}
                  document={document}
                  helpful={@helpful}
                  on.change={on.change(value)}
                />
              }
            </div>
          }
        </div>
      }
    </div>
    <Advice document={document} found={@found} helpful={@helpful} on.change={on.change(value)}/>
  </div>
}

// Adds a blank before a page, or takes away one that was added.
view SlotButton(slot: Slot, document: Document, helpful: [Offer], on.change: Change) {
  match slot {
    :page(page) => {
      more = Change.set_blanks_before(page.number, min(page.blanks_before + 1, max_blanks))
      is_offered = helpful.any(offer => offer.change == more and not offer.joins.is_empty())
      warning = if is_offered { cover_warning(document, more) } else { none }
      <button
        class.primary={is_offered}
        aria-label="Add a blank before page {page.number}"
        aria-description={warning}
        disabled={page.blanks_before == max_blanks}
        on.click={on.change(more)}
      >
        <Icon name={icons.plus}/>"Blank"
        if warning is some(words) { " "<small>{words}</small> }
      </button>
    }
    :blank(before) => {
      <button
        aria-label="Remove a blank before page {before}"
        on.click={on.change(
          :set_blanks_before(before, document.pages.all[before - 1].blanks_before - 1)
        )}
      >
        "Remove"
      </button>
    }
    :filler => {}
  }
}

fn count_pages(document: Document) -> Text {
  if document.folding == :one_sided { return "One-sided sheets need no blanks." }

  slots = lay_out(document)
  (pages, fillers) = (document.pages.selected().size, slots.count(slot => slot == :filler))
  blanks = slots.size - pages - fillers
  parts: List<Text> = [
    pages.with_noun("page", "pages"), blanks.with_noun("blank", "blanks"),
    fillers.with_noun("filler", "fillers"),
  ]
  "{parts.join(" + ")} = {slots.size}. Each sheet holds {document.folding.pages_per_sheet} pages, so fillers take up what's left. “+ Blank” puts a blank before a page."
}
