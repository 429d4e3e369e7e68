// A lane of clips for each pen. A clip can be dragged along its lane or into another.
import icons { Icon }
import page
import extra/sortable/dragging
import ../drawing/charts { across }
import ../drawing/labels
import ../rules/day { minutes_in_day }
import ../rules/forecast { Forecast }
import ../rules/pen { Pen }
import ../rules/starts
import ../state/desk
import ../state/editing
import ../state/replay
import ../words

// The pen and the minute that are at a point in the window.
fn place_at(x: F64, y: F64) -> (Size, Int) {
  box = page.rect("#lanes") else panic("the lanes are drawn")
  lanes = desk.farm.pens.size
  pen = ((y - box.y) / box.height * F64(lanes)).to_int_clamped(0, lanes - 1)
  (pen, ((x - box.x) / box.width * F64(minutes_in_day)).round().to_int_clamped(0, minutes_in_day))
}

pub view Lanes() {
  // How many minutes into the clip it was taken hold of.
  var grip = 0
  live drag = dragging.drag<Int>(
    on.lift: lift(value),
    on.follow: follow(),
    on.drop: desk.put_down(),
    on.cancel: desk.hold(none),
  )

  fn take_hold(id: Int, start: Int, event: PointerEvent) {
    if @drag.begin(id, event.handle) { @grip = place_at(event.client_x, event.client_y).1 - start }
  }

  fn lift(id: Int) {
    replay.watch(id)
    follow()
  }

  fn follow() {
    (pen, minute) = place_at(@drag.pointer.x, @drag.pointer.y)
    editing.drag_to(pen, minute - @grip)
  }

  task call_off_at_escape {
    run while @drag.is_lifted

    await Window.wait_for_key("Escape")
    desk.hold(none)
    @drag.stop()
  }

  <div
    id="lanes"
    class.dragging={@drag.is_lifted}
    on.touchmove={if @drag.is_lifted { event.prevent_default() }}
  >
    for position, pen in desk.farm.pens key position { <Lane pen={pen}/> }
    for it in desk.forecasts key it.clip.id {
      <ClipBlock shown={it} on.pointerdown={take_hold(it.clip.id, it.clip.minute, event)}/>
    }
  </div>
}

view Lane(pen: Pen) {
  live risk = charts.drift_risk(desk.water, pen)

  <svg
    class="lane"
    viewBox="0 0 {minutes_in_day} 100"
    preserveAspectRatio="none"
    role="img"
    aria-label="What would drift out of {pen.name}"
    on.dblclick={
      (position, minute) = place_at(event.client_x, event.client_y)
      editing.add(position, minute)
    }
  >
    <path class="risk" d={@risk.drifting}/>
    <path class="unknown" d={@risk.unknown}/>
  </svg>
}

fn nudge(id: Int, event: KeyEvent) {
  if desk.is_holding { return }
  if event.alt or event.meta or event.key is not "ArrowLeft" | "ArrowRight" { return }
  event.prevent_default()
  minutes = if event.shift { 15 } else { 1 }
  editing.shift(id, if event.key == "ArrowLeft" { -minutes } else { minutes })
}

// The block lasts until the pipe has cleared, and has a bar for what each pulse loses.
view ClipBlock(shown: Forecast, ...button) {
  live clip = shown.clip
  live pulses = shown.pulse_outcomes()
  live outcome = shown.outcome()
  live room = labels.room_beside(desk.farm, @clip)
  live notes = starts.notes(desk.farm, @clip)

  <button
    class="plain clip"
    aria-label="{shown.pen.name} at {day.minute_text(@clip.minute)}"
    aria-pressed={desk.selected?.clip.id == @clip.id}
    data-tip={if @notes.is_empty() { none } else { starts.notes_text(@notes) }}
    on.click={replay.watch(@clip.id)}
    on.keydown={nudge(@clip.id, event)}
    style.top="{F64(@clip.pen) * 100.0 / F64(desk.farm.pens.size)}%"
    style.left="{across(@clip.start())}%"
    style.width="{across(shown.cleared_at() - @clip.start())}%"
    style.--room="{across(@room.seconds)}cqw"
    ...
  >
    <svg viewBox="0 0 {@clip.pulses} 100" preserveAspectRatio="none" aria-hidden="true">
      <path class="lost" d={charts.bars(@pulses.map(it => it.share(it.lost() - it.unknown)))}/>
      <path class="unknown" d={charts.bars(@pulses.map(it => it.share(it.unknown)))}/>
    </svg>
    <span class="label {@room.side.name}">
      <b>
        if @outcome.unknown > 0 { "?" } else { {words.percent_lost(@outcome)} }
      </b>
    </span>
    if @notes.has(:pinned) { <i class="mark pinned"><Icon name={icons.pin}/></i> }
    if @notes.any(note => note != :pinned) {
      <i class="mark rule-broken"><Icon name={icons.triangle_alert}/></i>
    }
  </button>
}
