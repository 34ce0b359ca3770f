// The step that shows the sheets as they come out of the machine.
import ../book/face { Face }
import ../rules/document { Change, Document }
import ../rules/paper { Folding }
import ../rules/price { is_color, side_yen }
import ../rules/sheets { Side }
import ../rules/skipping { printed_sheets }
import ../words { assembly, yen }

pub view SheetsStep(document: Document, on.change: Change) {
  live sheets = printed_sheets(document)
  live has_printed_blank = @sheets.any(sheet => sheet.printed.any(side => side.is_blank()))

  <p class="lead">
    "Each copy is {@sheets.size.with_noun("sheet", "sheets")} of {document.paper.label}. {assembly(document)}"
  </p>
  if document.folding != :one_sided {
    <label class="panel setting">
      <input
        type="checkbox"
        role="switch"
        checked={document.skips_blank_sides}
        on.change={on.change(:set_skipping(checked))}
      />
      <span>"Skip blank sides in the print file"</span>
    </label>
  }
  if document.skips_blank_sides and @has_printed_blank {
    <p class="lead kept" role="status">
      "Only the back of the last sheet can be left out. Any other blank side stays in the file at {yen(document.paper.mono_yen)}, or the machine would put your pages in the wrong places, or miss a sheet."
    </p>
  }
  <ol class="tray {document.folding.name}">
    for index, sheet in @sheets key index {
      <li class="sheet">
        <header>
          <h2>"Sheet {index + 1}"</h2>
          if document.folding == :booklet { <Nest index={index} count={@sheets.size}/> }
        </header>
        for i, side in sheet.printed key i {
          <SheetSide side={side} name={side_name(document.folding, i)} document={document}/>
        }
        if sheet.skipped_back is some(back) {
          <SheetSide
            side={back}
            name={side_name(document.folding, 1)}
            document={document}
            is_skipped
          />
        }
      </li>
    }
  </ol>
}

table side_name(folding: Folding, index: Int) -> Str {
  :booklet | 0 => "Outside"
  :booklet | _ => "Inside"
  _        | 0 => "Front"
  _        | _ => "Back"
}

view SheetSide(side: Side, name: Str, document: Document, is_skipped: Bool = false) {
  <figure class="side">
    <div class="paper" class.creased={side.slots.size == 2}>
      for i, slot in side.slots key i { <Face slot={slot} document={document}/> }
    </div>
    <figcaption>
      "{name} "
      if is_skipped {
        <span class="rate skipped">"Skipped"</span>
      } else {
        <span class="rate" class.color={is_color(side)}>
          "{if is_color(side) { "Color" } else { "B&W" }} {yen(side_yen(side, document.paper))}"
        </span>
      }
    </figcaption>
  </figure>
}

// The booklet seen end on, with this sheet picked out. The outermost sheet is the lowest.
view Nest(index: Int, count: Int) {
  spacing = min(7.0, 21.0 / F64(count))

  <svg class="nest" viewBox="0 0 60 36" aria-hidden="true">
    for i in 0..count {
      <path
        class.this={i == index}
        d="M4 21 30 33 56 21"
        transform="translate(0 {-spacing * F64(i)})"
      />
    }
  </svg>
}
