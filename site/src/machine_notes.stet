// What to set at the machine, and anything that's still wrong with a document.
import icons { Icon }
import ./editor
import ./rules/document { Document }
import ./rules/listing
import ./rules/pictures { splits }
import ./rules/price { own_file_extra }
import ./words { explain_split, machine_settings, yen }

pub view MachineNotes(document: Document) {
  live in_color = listing.in_color(document)
  live in_new_file = listing.in_color_in_new_file(document)
  live color_sides = listing.color_sides(document)
  live extra = own_file_extra(document)
  live found = splits(document)

  if document.pages.selected().is_empty() {
    <div class="notice bad"><Icon name={icons.triangle_alert}/><p>"No pages are selected."</p></div>
  } else {
    if @extra > 0 {
      <div class="notice bad">
        <Icon name={icons.triangle_alert}/>
        <p>
          "The price is for the print file. Your own file keeps the blank side, and costs {yen(@extra)} more."
        </p>
      </div>
    }
    <dl class="notes">
      <dt>"Page order"</dt><dd>{listing.page_order(document)}</dd>
      <dt>"In color"</dt>
      <dd>
        if @in_color.is_empty() { "None" } else { "{@in_color}" }
      </dd>
      if @in_new_file != @in_color {
        <dt>"In color in the new file"</dt><dd>{@in_new_file}</dd>
      }
      <dt>"Opening"</dt><dd>{document.spine.label}</dd>
    </dl>
    <h3>"With the print file"</h3>
    <dl class="settings">
      <dt>"At the machine"</dt><dd>{machine_settings(document)}</dd>
      <dt>"Color sides"</dt>
      <dd>
        if @color_sides.is_empty() { "None" } else { "{@color_sides}" }
      </dd>
    </dl>
  }
  if not @found.is_empty() {
    <div class="notice bad">
      <Icon name={icons.triangle_alert}/>
      <p>{@found.map(explain_split).join(" ")}</p>
      <button
        aria-label="Mend {document.title()}"
        on.click={editor.open(document.identity(), :blanks)}
      >
        "Mend"
      </button>
    </div>
  }
}
