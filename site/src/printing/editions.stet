// Remembers what was last saved of each document. Like the images, this lasts until a reload.
import ../images/my_images
import ../rules/document { Document, Identity }
import ../rules/plan { Plan, plan_of }

// All that decides what's in a print file: its plan, and the id of each selected page's image.
pub data Edition { plan: Plan, image_ids: List<Text?> }

pub type Status = never_saved | saved | changed

var last_saved = Map<Identity, Edition>()

pub fn edition_of(document: Document) -> Edition {
  image_ids =
    document.pages.selected().map(page => my_images.image_of(document.identity(), page.number)?.id)
  Edition { plan: plan_of(document), image_ids }
}

pub fn remember(identity: Identity, edition: Edition) { @last_saved[identity] = edition }

pub fn status_of(document: Document) -> Status {
  edition = @last_saved.get(document.identity()) else return :never_saved
  if edition == edition_of(document) { :saved } else { :changed }
}
