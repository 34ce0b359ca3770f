// A number from 1 to `most`, to step up and down or to type.
import icons { Icon }
import widgets/toasts

pub view Stepper(label: Str, count: Int, most: Int, on.set: Int) {
  fn enter(typed: Int) {
    if 1 <= typed <= most {
      on.set(typed)
    } else {
      toasts.show("{label} must be from 1 to {most}.", kind: :warning)
    }
  }

  <div class="stepper">
    <button
      class="icon"
      aria-label="{label}: fewer"
      disabled={count <= 1}
      on.click={on.set(count - 1)}
    >
      <Icon name={icons.minus}/>
    </button>
    <input aria-label={label} inputmode="numeric" value={count} on.change={enter(value)}/>
    <button
      class="icon"
      aria-label="{label}: more"
      disabled={count >= most}
      on.click={on.set(count + 1)}
    >
      <Icon name={icons.plus}/>
    </button>
  </div>
}
