// The first screen.
import ./paper/book { Book }
import ./rules/sample { sample_zine }

const display_copy = sample_zine(0).after(:join_pictures)

pub view Home() {
  var turned = 1

  <section class="welcome">
    <div class="pitch">
      <h1>"See every sheet before the coins go in."</h1>
      <p>
        "Describe your zine, and we'll arrange it on folded paper. You'll see each blank page, each picture that would be cut in two, and the price, while it's still free to change your mind."
      </p>
    </div>
    <Book document={display_copy} turned={edit @turned}/>
  </section>
}
