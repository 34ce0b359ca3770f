// The last step, which reads one copy from cover to cover.
import ../book/book { Book }
import ../notice { Warning }
import ../rules/document { Document }
import ../rules/leaves { in_view, leaves }
import ../rules/pictures { splits }
import ../words { explain_split, format_of }

pub view ReviewStep(document: Document, on.mend) {
  var turned = 0
  live all = leaves(document)
  live found = splits(document)
  live split_here = @found.filter(split => in_view(@all, @turned).any(slot => split.has(slot)))

  // Undo, or another tab, can take away the leaves that were open.
  task stay_inside {
    restart on @all.size

    @turned = min(@turned, @all.size)
  }

  <div class="review">
    <div class="lectern"><Book document={document} turned={edit @turned}/></div>
    <aside class="remarks">
      <hgroup class="panel">
        <h2>{document.title()}</h2>
        <p>"{format_of(document)}. {document.spine.label}. Tap or swipe the pages to turn them."</p>
      </hgroup>
      if not @found.is_empty() {
        <button on.click={on.mend()}>
          "Mend {@found.size.with_noun("split picture", "split pictures")}"
        </button>
      }
      <div role="status">
        for split in @split_here { <Warning text={explain_split(split)}/> }
      </div>
    </aside>
  </div>
}
