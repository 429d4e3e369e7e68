// The browser's slider, which here ignores a finger that's only scrolling the page, and the rest of
// a double click on something else.
import page
import ../state/double_click

// By the time a finger has gone this many pixels, the browser has decided whether it's scrolling.
const deciding_distance = 16.0

// The browser sets a slider as soon as a finger lands. That's `wanted` until it's a slide or a tap.
data Undecided { x: F64, y: F64, is_stray: Bool, wanted: Int? = none }

// The page glides on after a swipe, and a finger that lands to stop it isn't choosing a value.
var is_scrolling = false

task watch_swipes {
  loop {
    await Window.wait_for(["pointercancel"])
    top = page.rect("html")?.y
    await Window.wait_for(["scroll", "touchend", "touchcancel"])
    if page.rect("html")?.y == top { continue }
    @is_scrolling = true

    // An older browser has no scrollend.
    await Window.wait_for(["scrollend", "pointerup"])
    @is_scrolling = false
  }
}

pub view Range(amount: Int, on.slide: Int, ...input) {
  var undecided: Undecided? = none

  fn press(event: PointerEvent) {
    is_stray = double_click.is_stray(event)
    begun = Undecided { x: event.client_x, y: event.client_y, is_stray }
    @undecided = if event.touch or event.pen or is_stray { begun } else { none }
  }

  fn set(wanted: Int) {
    if @is_scrolling { return }
    if edit @undecided is some(it) { it.wanted = wanted } else { on.slide(wanted) }
  }

  fn follow(event: PointerEvent) {
    from = @undecided else return
    (across, down) = ((event.client_x - from.x).abs(), (event.client_y - from.y).abs())
    if across > max(down, deciding_distance) { accept() }
  }

  fn accept() {
    if @undecided.take()?.wanted is some(wanted) { on.slide(wanted) }
  }

  // A scroll has no pointerup, so it's still undecided when the finger lifts.
  <input
    type="range"
    value={amount}
    on.pointerdown={press(event)}
    on.input={set(value)}
    on.pointermove={follow(event)}
    on.pointerup={if @undecided?.is_stray == true { @undecided = none } else { accept() }}
    on.touchend={@undecided = none}
    on.touchcancel={@undecided = none}
    ...
  />
}
