// A number from 1 to `most`, to step up and down or to type.
import icons { Icon }
import unicode
import widgets/toasts

// The digits may be any language's, such as a Japanese keyboard's full-width ones.
fn whole_number(typed: Str) -> Int? {
  var plain = ""
  for letter in unicode.trim(typed).chars {
    plain.add(if unicode.digit_value(letter) is some(digit) { "{digit}" } else { "{letter}" })
  }

  plain.to_int()
}

pub view Stepper(label: Str, count: Int, most: Int, on.set: Int) {
  // The field holds text, since one that holds a number keeps its handler from hearing a mistake.
  fn enter(typed: Str) {
    if whole_number(typed) is some(number) and 1 <= number <= most {
      on.set(number)
    } else {
      toasts.show("{label} must be from 1 to {most}.", kind: :warning)
    }
  }

  <div class="stepper">
    <button
      class="icon"
      aria-label="{label}: fewer"
      disabled={count <= 1}
      on.click={on.set(count - 1)}
    >
      <Icon name={icons.minus}/>
    </button>
    <input aria-label={label} inputmode="numeric" value="{count}" on.change={enter(value)}/>
    <button
      class="icon"
      aria-label="{label}: more"
      disabled={count >= most}
      on.click={on.set(count + 1)}
    >
      <Icon name={icons.plus}/>
    </button>
  </div>
}
