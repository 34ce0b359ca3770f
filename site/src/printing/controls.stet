// The button that saves a print file, and the dialog that's open while it's being made.
import icons { Icon }
import widgets/dialog
import ../notice { AllClear, Warning }
import ../rules/document { Document }
import ./editions
import ./saving

pub view SaveButton(document: Document) {
  <div class="saving">
    <button disabled={document.pages.selected().is_empty()} on.click={saving.save(document)}>
      <Icon name={icons.download}/>"Save the print file"
    </button>
    <div role="status">
      match editions.status_of(document) {
        :never_saved => {}
        :saved => <AllClear icon={icons.check} text="Print file saved"/>
        :changed => <Warning text="Changed since you saved the print file"/>
      }
    </div>
  </div>
}

pub view SavingDialog() {
  if saving.progress is some(progress) {
    <dialog.AlertDialog
      class="working"
      aria-label="Saving the print file"
      on.close={saving.save.stop()}
    >
      <h2>"Saving the print file"</h2>
      match progress {
        :checking(page) => <label>"Checking page {page}" <progress></progress></label>
        :making(done, sides) => <label>
          "{done} of {sides.with_noun("side", "sides")} done"
          <progress max={sides} value={done}></progress>
        </label>
      }
      <button type="button" on.click={saving.save.stop()}>"Cancel"</button>
    </dialog.AlertDialog>
  }
}
