// The last two presses of a mouse or a finger. The first of a double click may close a form or move
// the page, and the second then lands on something that she never aimed at.
import browser

data Press { target: EventTarget?, x: F64, y: F64, is_quick: Bool }

var latest: Press? = none
var previous: Press? = none

task note_presses {
  document.on_pointerdown(event => {
    @previous = @latest
    @latest = Press {
      target: event.target,
      x: event.client_x,
      y: event.client_y,
      is_quick: await_second.running,
    }

    await_second()
  }, capture: true)

  // A swipe isn't a click.
  document.on_pointercancel(_ => await_second.stop(), capture: true)
  await sleep(forever)
}

action await_second() {
  restart if running

  await sleep(500ms)
}

pub fn have_same_target() -> Bool { @previous?.target == @latest?.target }

// Whether this press is the rest of a double click on something that was in its element's place.
pub fn is_stray(event: PointerEvent) -> Bool {
  (some(first), some(second)) = (@previous, @latest) else return false
  (x, y) = (event.x + first.x - second.x, event.y + first.y - second.y)
  second.is_quick
    and not have_same_target()
    and 0.0 <= x <= event.width
    and 0.0 <= y <= event.height
}
