// Dragging a clip along its lane or into another. Escape calls it off.
import page { Rect }
import extra/sortable/dragging
import ./desk
import ./double_click
import ./editing
import ./focus
import ./places { Place }

// A clip that's been pressed, with where the lanes were then, and the pointer's place in them.
data Grip { id: Int, box: Rect, place: Place }

var grip: Grip? = none

live gesture = dragging.drag<Int>(
  on.lift: lift(value),
  on.follow: follow(),
  on.drop: desk.put_down(),
  on.cancel: desk.hold(none),
)

pub live is_lifted = @gesture.is_lifted

// Whether a clip is pressed or lifted. It's one drawing behind, so that it's still true for the
// change that ends a drag.
pub var is_under_way = false

task note_press {
  restart on @gesture.is_pressed

  await next_draw()
  @is_under_way = @gesture.is_pressed
}

pub fn press(id: Int, event: PointerEvent) {
  if double_click.is_stray(event) or not @gesture.begin(id, event.handle) { return }
  @grip = Grip { id, box: places.lanes_box(), place: places.of_pointer(event) }
}

action lift(id: Int) {
  restart if running

  await focus.choose(id)
  follow()
}

// The lanes may have moved since the press, and only the pointer's own travel counts.
fn follow() {
  from = @grip else return
  to = places.in_box(from.box, @gesture.pointer.x, @gesture.pointer.y)
  editing.drag_by(from.id, to.lane - from.place.lane, to.minute - from.place.minute)
}

task call_off_at_escape {
  run while @is_lifted

  await Window.wait_for_key("Escape")
  desk.hold(none)
  @gesture.stop()
}
