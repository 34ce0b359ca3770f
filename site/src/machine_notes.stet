// What to set at the machine, and anything that's still wrong with a document.
import icons { Icon }
import ./editor
import ./rules/document { Document }
import ./rules/layout { Slot, lay_out }
import ./rules/pages { PageNumber }
import ./rules/pictures { splits }
import ./rules/ranges
import ./words { explain_split }

pub view MachineNotes(document: Document) {
  live slots = lay_out(document)
  live in_color = document.pages.selected().filter(page => page.is_color).map(page => page.number)
  live found = splits(document)

  if @slots.is_empty() {
    <div class="notice bad"><Icon name={icons.triangle_alert}/><p>"No pages are selected."</p></div>
  } else {
    <dl class="notes">
      <dt>"Page order"</dt><dd>{page_order(@slots)}</dd>
      <dt>"In color"</dt>
      <dd>
        if @in_color.is_empty() { "None" } else { "{ranges.write(@in_color)}" }
      </dd>
      <dt>"Opening"</dt><dd>{document.spine.label}</dd>
    </dl>
  }
  if not @found.is_empty() {
    <div class="notice bad">
      <Icon name={icons.triangle_alert}/>
      <p>{@found.map(explain_split).join(" ")}</p>
      <button aria-label="Mend {document.title()}" on.click={editor.open(document.id, :blanks)}>
        "Mend"
      </button>
    </div>
  }
}

// Writes a book as in "1-4, blank, 5-9, 2 blanks".
fn page_order(slots: [Slot]) -> Text {
  slots.chunks_by(slot => slot is :page(_)).map(describe_run).join(", ")
}

fn describe_run(run: [Slot]) -> Text {
  numbers: List<PageNumber> = run.filter_map(slot => slot.number())
  if not numbers.is_empty() { return ranges.write(numbers) }
  if run.size == 1 { "blank" } else { "{run.size} blanks" }
}
