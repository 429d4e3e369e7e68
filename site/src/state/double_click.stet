// Judges double clicks and taps. The first press may close a form or move the page, and the second
// then lands on something that the operator never aimed at.
import browser
import page { Rect }

// A press that comes this soon after another is the second of a double click.
pub const longest_gap = 500ms

// `box` is where the target was. It and the point are in the window's pixels.
data Press { target: Element?, box: Rect?, x: F64, y: F64, is_quick: Bool }

var latest: Press? = none
var previous: Press? = none

task note_presses {
  document.on_pointerdown(event => {
    target = event.target?.as<Element>()
    @previous = @latest
    @latest = Press {
      target,
      box: box_of(target),
      x: event.client_x,
      y: event.client_y,
      is_quick: await_second.running,
    }

    await_second()
  }, capture: true)

  // A swipe isn't a click.
  document.on_pointercancel(_ => await_second.stop(), capture: true)
  await sleep(forever)
}

action await_second() {
  restart if running

  await sleep(longest_gap)
}

fn box_of(target: Element?) -> Rect? {
  box = (try target).get_bounding_client_rect()
  Rect { x: box.x, y: box.y, width: box.width, height: box.height }
}

// For a control that acts on a double click. Whether both presses were on one element, which hasn't
// moved since the first.
pub fn is_on_one_spot() -> Bool {
  (some(first), some(second)) = (@previous, @latest) else return false
  first.target == second.target and first.box == box_of(second.target)
}

// For a control that acts on a single press. Whether this is the second of a double click, whose
// first was on something else that was in the control's place.
pub fn is_stray(event: PointerEvent) -> Bool {
  (some(first), some(second)) = (@previous, @latest) else return false

  // The event has the second press's place within the control. Going back by as far as the pointer
  // has moved gives the first's.
  (x, y) = (event.x + first.x - second.x, event.y + first.y - second.y)
  was_in_its_place = 0.0 <= x <= event.width and 0.0 <= y <= event.height
  second.is_quick and first.target != second.target and was_in_its_place
}
