// The first screen, for as long as the order is empty.
import icons { Icon }
import ./book/book { Book }
import ./editor
import ./rules/document { Document, Identity }
import ./rules/sample { sample_setup }

// An order's ids begin at 1, so this never shows the images of a document in it.
const display_copy = Document(Identity { id: 0, stamp: "" }, sample_setup).after(:join_pictures)

pub view Welcome() {
  var turned = 1

  <section class="welcome">
    <div class="pitch">
      <h1>"See every sheet before the coins go in."</h1>
      <p>
        "Describe your zine, and we'll arrange it on folded paper. You'll see each blank page, each picture that would be cut in two, and the price, while it's still free to change your mind."
      </p>
      <div class="row">
        <button class="large primary" on.click={editor.start()}>
          "Start a document"<Icon name={icons.arrow_right}/>
        </button>
        <button class="large" on.click={editor.start(sample_setup)}>
          <Icon name={icons.cat}/>"Try the sample"
        </button>
      </div>
    </div>
    <Book document={display_copy} turned={edit @turned}/>
  </section>
}
