// The step that says which pairs of pages are one picture.
import icons { Icon }
import ../book/face { PageFace }
import ../rules/document { Change, Document }
import ../rules/pages { Page }
import ../rules/pictures { splits }
import ../words { picture_name }

pub view PicturesStep(document: Document, on.change: Change) {
  live all = document.pages.all
  live split_firsts = splits(document).map(split => split.first)

  <p class="lead">
    "Link two pages that make one picture, or that have to be seen side by side. If they wouldn't face each other, the next step helps you mend that."
  </p>
  <div class="tiles spine-{document.spine.name}">
    for page in @all if page.half != :second {
      next = @all.get(page.number)
      if page.half == :first and next is some(second) {
        if page.is_selected or second.is_selected {
          <Picture
            first={page}
            second={second}
            document={document}
            is_split={@split_firsts.has(page.number)}
            on.unlink={on.change(:unpair(page.number))}
          />
        }
      } else if page.is_selected {
        <div class="single">
          <div class="pages"><PageFace page={page} document={document}/></div>
          if next is some(second) and second.is_selected {
            <button
              aria-label="Link pages {page.number} and {second.number}"
              on.click={on.change(:pair(page.number))}
            >
              <Icon name={icons.link}/>{picture_name(page.number)}
            </button>
          }
        </div>
      }
    }
  </div>
}

view Picture(first: Page, second: Page, document: Document, is_split: Bool, on.unlink) {
  <div class="picture" class.broken={is_split}>
    <div class="pages">
      for page in [first, second] {
        <div class.left-out={not page.is_selected}><PageFace page={page} document={document}/></div>
      }
      <span class="verdict">
        if is_split { "Split" } else { "Facing" }
      </span>
    </div>
    <button aria-label="Unlink pages {first.number} and {second.number}" on.click={on.unlink()}>
      <Icon name={icons.unlink}/>"Unlink"
    </button>
  </div>
}
