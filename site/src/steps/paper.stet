// The step that chooses the folding, the paper and the side that the book opens from.
import ../rules/document { Change, Document }
import ../rules/paper { Folding, Paper, Spine }
import ./choice { Choice, Choices }

pub view PaperStep(document: Document, on.change: Change) {
  <Choices label="Folding">
    for folding in Folding.all {
      <Choice
        title={folding.label}
        detail={describe_folding(folding)}
        is_chosen={folding == document.folding}
        on.click={on.change(:set_folding(folding))}
      >
        <FoldingPicture folding={folding}/>
      </Choice>
    }
  </Choices>
  <Choices label="Paper">
    for paper in Paper.all {
      <Choice
        title="{paper.label} paper"
        detail={describe_paper(paper, document.folding)}
        is_chosen={paper == document.paper}
        on.click={on.change(:set_paper(paper))}
      >
        <PaperPicture paper={paper} is_folded={document.folding == :booklet}/>
      </Choice>
    }
  </Choices>
  <Choices label="Which way does it open?">
    for spine in Spine.all {
      <Choice
        title={spine.label}
        detail={describe_spine(spine)}
        is_chosen={spine == document.spine}
        on.click={on.change(:set_spine(spine))}
      >
        <SpinePicture spine={spine}/>
      </Choice>
    }
  </Choices>
}

table describe_folding(folding: Folding) -> Str {
  :booklet   => "Four pages to a sheet, nested and stapled in the fold"
  :two_sided => "Two pages to a sheet, stapled along one edge"
  :one_sided => "One page to a sheet, for flyers and posters"
}

table describe_spine(spine: Spine) -> Str {
  :left  => "Reads left to right, like an English book"
  :right => "Reads right to left, like manga"
}

fn describe_paper(paper: Paper, folding: Folding) -> Text {
  if folding == :booklet {
    "Folds to {paper.folded_label}"
  } else {
    "{paper.width_mm} × {paper.height_mm} mm"
  }
}

view FoldingPicture(folding: Folding) {
  <svg class="picture" viewBox="0 0 80 64" aria-hidden="true">
    match folding {
      :booklet => {
        <path class="tint" d="M40 22 5 16v38l35 6 35-6V16z"/>
        <path d="M40 22 13 5v38l27 17 27-17V5zv38"/>
      }
      :two_sided => {
        <path d="M20 4h40v40L44 60H20zm8 12h24m-24 9h24m-24 9h24"/>
        <path class="tint" d="M60 44H44v16z"/>
      }
      :one_sided => <path d="M20 4h40v56H20zm8 12h24m-24 9h24m-24 9h24m-24 9h14"/>
    }
  </svg>
}

// The sizes are drawn to one scale, in millimeters.
view PaperPicture(paper: Paper, is_folded: Bool) {
  (width, height) = (paper.height_mm, paper.width_mm)

  <svg class="picture" viewBox="-220 -176 440 352" aria-hidden="true">
    <rect x={-width / 2} y={-height / 2} width={width} height={height}/>
    if is_folded { <line y1={-height / 2} y2={height / 2}/> }
  </svg>
}

view SpinePicture(spine: Spine) {
  <svg class="picture" class.mirrored={spine == :right} viewBox="0 0 80 64" aria-hidden="true">
    <path d="M20 10h44v50H20z"/>
    <path class="tint" d="M20 10 54 3v49l-34 8z"/>
    <path class="spine" d="M19 10v50"/>
    <path d="m30 33 15-3m-5-4 5 4-5 6" class="arrow"/>
  </svg>
}
