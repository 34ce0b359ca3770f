// The finished book, whose leaves turn at a tap, a swipe, an arrow key or a button.
import icons { Icon }
import ../rules/document { Document }
import ../rules/leaves { Leaf, in_view, leaves }
import ./face { Face, slot_name }

// Distances are fractions of the open book's width.
const longest_tap = 0.02
const shortest_swipe = 0.12

// Leaves that are deeper than this in either stack can't be seen, so they aren't drawn.
const leaves_drawn = 4

// `pull` is how far the pointer has moved since it went down, and is positive for a forward turn.
data Grip { pointer: Int, start_x: F64, pull: F64 = 0.0 }

pub view Book(document: Document, edit turned: Int) {
  var grip: Grip? = none
  live all = leaves(document)
  live is_left_bound = document.spine == :left

  fn turn(step: Int) { @turned = (@turned + step).clamp(0, @all.size) }

  // In a book with its spine on the left, the unread leaves are on the right.
  fn turn_from(is_right_side: Bool) {
    turn(if is_right_side == @is_left_bound { 1 } else { -1 })
  }

  fn take_hold(event: PointerEvent) {
    is_second_finger = @grip is some(grip) and grip.pointer != event.id
    if event.button == 0 and not is_second_finger {
      @grip = Grip { pointer: event.id, start_x: event.x }
    }
  }

  fn follow(event: PointerEvent) {
    if @grip is some(grip) and grip.pointer == event.id {
      moved = (event.x - grip.start_x) / event.width
      @grip = Grip { ..grip, pull: if @is_left_bound { -moved } else { moved } }
    }
  }

  fn release(event: PointerEvent) {
    held = @grip else return
    if held.pointer != event.id { return }
    @grip = none
    if held.pull.abs() >= shortest_swipe {
      turn(if held.pull > 0.0 { 1 } else { -1 })
    } else if held.pull.abs() <= longest_tap {
      // A shut book lies in the middle, and opens wherever it's tapped.
      if @turned == 0 {
        turn(1)
      } else if @turned == @all.size {
        turn(-1)
      } else {
        turn_from(event.x > event.width / 2.0)
      }
    }
  }

  <div
    class="reader spine-{document.spine.name}"
    on.keydown.left.prevent={turn_from(false)}
    on.keydown.right.prevent={turn_from(true)}
  >
    <div
      class="stage"
      role="img"
      aria-label="{document.title()}, as it will be printed"
      tabindex="0"
      on.pointerdown={take_hold(event)}
      on.pointermove={follow(event)}
      on.pointerup={release(event)}
      on.pointercancel={@grip = none}
    >
      <div
        class="book"
        class.at-front={@turned == 0}
        class.at-back={@turned == @all.size}
        class.held={@grip is not none}
      >
        for i in max(0, @turned - leaves_drawn)..min(@all.size, @turned + leaves_drawn) {
          <div
            class="leaf"
            style.--turn={how_turned(i, @turned, @grip?.pull else 0.0)}
            style.--depth={@turned - i}
          >
            <div class="front" class.showing={i == @turned}>
              <Face slot={@all[i].front} document={document}/>
            </div>
            <div class="back" class.showing={i == @turned - 1}>
              if @all[i].back is some(back) { <Face slot={back} document={document}/> }
            </div>
          </div>
        }
      </div>
    </div>
    <div class="controls">
      <button aria-label="Turn back" disabled={@turned == 0} on.click={turn(-1)}>
        <Icon name={if @is_left_bound { icons.chevron_left } else { icons.chevron_right }}/>
      </button>
      <p class="caption" role="status">{caption(@all, @turned)}</p>
      <button aria-label="Turn the page" disabled={@turned == @all.size} on.click={turn(1)}>
        <Icon name={if @is_left_bound { icons.chevron_right } else { icons.chevron_left }}/>
      </button>
    </div>
  </div>
}

// From 0 for a leaf that's unread to 1 for one that's turned. The top leaf follows the pointer.
fn how_turned(leaf: Int, turned: Int, pull: F64) -> F64 {
  if leaf == turned { return pull.clamp(0.0, 1.0) }
  if leaf == turned - 1 { return (1.0 + pull).clamp(0.0, 1.0) }
  if leaf < turned { 1.0 } else { 0.0 }
}

fn caption(all: [Leaf], turned: Int) -> Text {
  names = in_view(all, turned).map(slot_name)
  pages = if names.is_empty() { "unprinted" } else { names.join(" and ") }
  if turned == 0 { return "Front cover: {pages}" }
  if turned == all.size { return "Back cover: {pages}" }
  "Open at {pages}"
}
