// A document's part of the slip: what to set at the machine, and anything that's still wrong.
import ./editor
import ./notice { Warning }
import ./rules/document { Document }
import ./rules/listing
import ./rules/pictures { splits }
import ./rules/price { own_file_extra }
import ./words { explain_split, machine_settings, yen }

pub view Slip(document: Document) {
  live extra = own_file_extra(document)
  live found = splits(document)

  if document.pages.selected().is_empty() {
    <Warning class="problem" text="No pages are selected."/>
  } else {
    if @extra > 0 {
      <Warning
        class="problem"
        text="The price is for the print file. Your own file keeps the blank side, and costs {yen(@extra)} more."
      />
    }
    <PageLines document={document}/>
    <PrintFileLines document={document}/>
  }
  if not @found.is_empty() {
    <Warning class="problem" text={@found.map(explain_split).join(" ")}>
      <button
        aria-label="Mend {document.title()}"
        on.click={editor.open(document.identity(), :blanks)}
      >
        "Mend"
      </button>
    </Warning>
  }
}

// For someone who makes their own file.
view PageLines(document: Document) {
  live in_color = listing.in_color(document)
  live in_new_file = listing.in_color_in_new_file(document)

  <dl class="notes">
    <dt>"Page order"</dt><dd>{listing.page_order(document)}</dd>
    <dt>"In color"</dt><dd>{or_none(@in_color)}</dd>
    if @in_new_file != @in_color {
      <dt>"In color in the new file"</dt><dd>{@in_new_file}</dd>
    }
    <dt>"Opening"</dt><dd>{document.spine.label}</dd>
  </dl>
}

view PrintFileLines(document: Document) {
  <h3>"With the print file"</h3>
  <dl class="settings">
    <dt>"At the machine"</dt><dd>{machine_settings(document)}</dd>
    <dt>"Color sides"</dt><dd>{or_none(listing.color_sides(document))}</dd>
  </dl>
}

fn or_none(pages: Str) -> Text {
  if pages.is_empty() { "None" } else { pages }
}
