// Checks a document's images before a print file is made of them.
import ../rules/document { Document }
import ../rules/pages { PageNumber }
import ../rules/placing { Area, is_blurry }
import ./darkroom

// The selected pages that have no image that opens, and those whose image is too coarse.
pub data Faults { missing: List<PageNumber> = [], blurry: List<PageNumber> = [] }

// `files` starts with page 1's. `report` is told which page is being checked.
pub fn find_faults(document: Document, files: [File], area: Area, report: fn(Int)) -> Faults {
  var faults = Faults {}
  for page in document.pages.selected() {
    report(page.number)
    if files.get(page.number - 1) is some(file) and await darkroom.measure(file) is some(pixels) {
      if is_blurry(pixels, area) { faults.blurry.push(page.number) }
    } else {
      faults.missing.push(page.number)
    }
  }

  faults
}
