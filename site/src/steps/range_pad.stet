// A keypad for page ranges. Nothing changes until a range that makes sense is accepted.
import icons { Icon }
import unicode
import widgets/dialog
import ../rules/listing
import ../rules/pages { PageNumber }
import ../rules/ranges { Mistake }

type Reading = pages(List<PageNumber>) | problem(Text)

pub view RangePad(current: Str, page_count: PageNumber, on.accept: List<PageNumber>, on.close) {
  var text: Text = current
  var is_untouched = true
  live reading = read_range(@text, page_count)

  fn show(take next: Text) { (@text, @is_untouched) = (next, false) }

  // As on a calculator, the first digit replaces what's shown.
  fn enter_digit(digit: Int) {
    show(if @is_untouched { "{digit}" } else { "{@text}{digit}" })
  }

  fn erase() {
    show(unicode.first_graphemes(@text, max(0, unicode.grapheme_count(@text) - 1)))
  }

  <dialog.Dialog class="range-pad" aria-label="Page range" on.close={on.close()}>
    <form on.submit={if @reading is :pages(numbers) { on.accept(numbers) }}>
      // The keypad takes the place of a phone's own keyboard.
      <label>
        "Pages to print"
        <input
          inputmode="none"
          autocomplete="off"
          autofocus
          value={edit @text}
          on.input={@is_untouched = false}
        />
      </label>
      <p class="reading" class.danger={@reading is :problem(_)} role="status">
        match @reading {
          :pages(numbers) => "{numbers.size.with_noun("page", "pages")}: {listing.write(numbers)}"
          :problem(message) => "{message}"
        }
      </p>
      <div class="keys">
        for digit in 1..=9 {
          <button type="button" on.click={enter_digit(digit)}>{digit}</button>
        }
        <button type="button" aria-label="Comma" on.click={show("{@text}, ")}>","</button>
        <button type="button" on.click={enter_digit(0)}>"0"</button>
        <button type="button" aria-label="Dash" on.click={show("{@text}-")}>"–"</button>
        <button type="button" class="word" on.click={show("1-{page_count}")}>"All"</button>
        <button type="button" class="word" on.click={show("")}>"Clear"</button>
        <button type="button" aria-label="Erase" on.click={erase()}>
          <Icon name={icons.delete}/>
        </button>
      </div>
      <footer>
        <button type="button" on.click={on.close()}>"Cancel"</button>
        <button class="primary" disabled={@reading is :problem(_)}>"Use these pages"</button>
      </footer>
    </form>
  </dialog.Dialog>
}

fn read_range(text: Str, page_count: PageNumber) -> Reading {
  numbers = ranges.parse(text, page_count) catch mistake {
    return :problem(explain(mistake, page_count))
  }

  if numbers.is_empty() { :problem("Enter some pages, as in 1-4, 7.") } else { :pages(numbers) }
}

fn explain(mistake: Mistake, page_count: PageNumber) -> Text {
  match mistake {
    :unreadable(part) => "“{part}” isn't a page or a range."
    :no_such_page(number) => "There's no page {number}. The file has {page_count}."
    :backwards(from, to) => "{from}-{to} runs backwards."
  }
}
