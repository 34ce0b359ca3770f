// The step that shows the sheets as they come out of the machine.
import ../paper/face { Face }
import ../rules/document { Document }
import ../rules/paper { Folding }
import ../rules/price { is_color, side_yen }
import ../rules/sheets { Side, impose }
import ../words { assembly, yen }

pub view TrayStep(document: Document) {
  live sheets = impose(document)

  <p class="lead">
    "Each copy is {@sheets.size.with_noun("sheet", "sheets")} of {document.paper.label}. {assembly(document)}"
  </p>
  <ol class="tray {document.folding.name}">
    for index, sheet in @sheets key index {
      <li class="sheet">
        <header>
          <h2>"Sheet {index + 1}"</h2>
          if document.folding == :booklet { <Nest index={index} count={@sheets.size}/> }
        </header>
        for i, side in sheet.sides() key i {
          <PrintedSide side={side} name={side_name(document.folding, i)} document={document}/>
        }
      </li>
    }
  </ol>
}

table side_name(folding: Folding, index: Int) -> Str {
  :booklet | 0 => "Outside"
  :booklet | _ => "Inside"
  _        | 0 => "Front"
  _        | _ => "Back"
}

view PrintedSide(side: Side, name: Str, document: Document) {
  <figure class="side">
    <div class="paper" class.creased={side.slots.size == 2}>
      for i, slot in side.slots key i { <Face slot={slot} document={document}/> }
    </div>
    <figcaption>
      "{name} "
      <span class="rate" class.color={is_color(side)}>
        "{if is_color(side) { "Color" } else { "B&W" }} {yen(side_yen(side, document.paper))}"
      </span>
    </figcaption>
  </figure>
}

// The booklet seen end on, with this sheet picked out. The outermost sheet is the lowest.
view Nest(index: Int, count: Int) {
  spacing = min(7.0, 21.0 / F64(count))

  <svg class="nest" viewBox="0 0 60 36" aria-hidden="true">
    for i in 0..count {
      <path
        class.this={i == index}
        d="M4 21 30 33 56 21"
        transform="translate(0 {-spacing * F64(i)})"
      />
    }
  </svg>
}
