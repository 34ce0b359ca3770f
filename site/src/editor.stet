// Takes the customer through one document, a step at a time.
import icons { Icon }
import router
import widgets/tabs
import ./order
import ./rules/document { Change, Document, Identity }
import ./rules/layout { lay_out }
import ./rules/pictures { splits }
import ./rules/price { bill }
import ./steps/blanks { BlanksStep }
import ./steps/color { ColorStep }
import ./steps/pages { PagesStep }
import ./steps/paper as paper_step { PaperStep }
import ./steps/pictures as pictures_step { PicturesStep }
import ./steps/review { ReviewStep }
import ./steps/sheets { SheetsStep }
import ./words { yen }

pub table Step | label: Str | heading: Str {
  paper        | "Paper"    | "What are you making?"
  pages        | "Pages"    | "Which pages are you printing?"
  color        | "Color"    | "Which pages are in color?"
  pictures     | "Pictures" | "Do any pictures run across two pages?"
  blanks       | "Blanks"   | "Where should the blank pages go?"
  sheets       | "Sheets"   | "This is what comes out of the machine."
  review       | "Review"   | "Read it through before you pay."
}

pub fn open(identity: Identity, step: Step) {
  router.push("/?document={identity.id}&step={step.name}")
}

pub fn start(setup: [Change] = []) { open(order.add(setup), :paper) }

// `id` comes from the address, which has no stamp.
pub view Editor(id: Int, step: Step) {
  <title>"{step.label} · Konbini Print"</title>
  if order.documents.first_where(document => document.id == id) is some(document) {
    <tabs.Tabs
      id="steps"
      class="steps"
      aria-label="Steps"
      items={Step.all}
      selected={step}
      on.select={open(document.identity(), value)}
    >
      view label(item) {
        <span class="step-number" aria-hidden="true">{Int(item) + 1}</span>
        <span class="step-name">{item.label}</span>
      }
    </tabs.Tabs>
    <main class="screen" on.focusin={order.end_typing()}>
      <tabs.Panel id="steps" class="step">
        <h1>{step.heading}</h1>
        <StepBody
          step={step}
          document={document}
          on.change={order.change(document.identity(), value)}
        />
      </tabs.Panel>
    </main>
    <Footer step={step} document={document}/>
  } else {
    <main class="screen">
      <div class="empty">
        <h1>"This document isn't in your order."</h1>
        <a class="button" href="/">"Go to your order"</a>
      </div>
    </main>
  }
}

view StepBody(step: Step, document: Document, on.change: Change) {
  match step {
    :paper => <PaperStep document={document} on.change={on.change(value)}/>
    :pages => <PagesStep document={document} on.change={on.change(value)}/>
    _ if document.pages.selected().is_empty() => {
      <div class="empty">
        <p>"No pages are selected, so there's nothing to print yet."</p>
        <button on.click={open(document.identity(), :pages)}>"Choose pages"</button>
      </div>
    }
    :color => <ColorStep document={document} on.change={on.change(value)}/>
    :pictures => <PicturesStep document={document} on.change={on.change(value)}/>
    :blanks => <BlanksStep document={document} on.change={on.change(value)}/>
    :sheets => <SheetsStep document={document} on.change={on.change(value)}/>
    :review => <ReviewStep document={document} on.mend={open(document.identity(), :blanks)}/>
  }
}

view Footer(step: Step, document: Document) {
  live previous = Step.all.get(Int(step) - 1)
  live next = Step.all.get(Int(step) + 1)

  fn go_to(target: Step?) {
    if target is some(other) { open(document.identity(), other) } else { router.push("/") }
  }

  <footer class="bottom">
    <button class="large back" on.click={go_to(@previous)}>
      <Icon name={icons.arrow_left}/><span>"Back"</span>
    </button>
    <Meter document={document}/>
    <button class="large primary" on.click={go_to(@next)}>
      if @next is none { "To the order" } else { "Next" }
      <Icon name={icons.arrow_right}/>
    </button>
  </footer>
}

// The machine's display, which follows every tap.
view Meter(document: Document) {
  live cost = bill(document)
  live split_count = splits(document).size

  <dl class="meter">
    <div><dt>"Sheets each"</dt><dd>{@cost.sheets}</dd></div>
    <div><dt>"Blanks"</dt><dd>{lay_out(document).count(slot => slot is not :page(_))}</dd></div>
    <div class.alarm={@split_count > 0}><dt>"Split"</dt><dd>{@split_count}</dd></div>
    <div class="price">
      <dt>{document.copies.with_noun("copy", "copies")}</dt><dd>{yen(@cost.yen)}</dd>
    </div>
  </dl>
}
