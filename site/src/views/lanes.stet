// A lane of clips for each pen. A clip can be dragged along its lane or into another.
import icons { Icon }
import ../drawing/charts { across }
import ../drawing/labels
import ../rules/day { minutes_in_day }
import ../rules/forecast { Forecast }
import ../rules/pen { Pen }
import ../rules/starts
import ../state/desk
import ../state/double_click
import ../state/drag
import ../state/editing
import ../state/focus
import ../state/keys
import ../state/places
import ../words

pub view Lanes() {
  <div
    id="lanes"
    class.dragging={drag.is_lifted}
    on.focusin={focus.set_in_lanes(true)}
    on.focusout={focus.set_in_lanes(false)}
    on.touchmove={if drag.is_lifted { event.prevent_default() }}
  >
    for position, pen in desk.farm.pens key position { <Lane position={position} pen={pen}/> }
    for it in desk.forecasts key it.clip.id {
      <ClipBlock
        shown={it}
        tabindex={if focus.is_tab_stop(it.clip.minute) { 0 } else { -1 }}
        on.pointerdown={drag.press(it.clip.id, event)}
      />
    }
  </div>
}

view Lane(position: Size, pen: Pen) {
  live risk = charts.drift_risk(desk.water, pen)

  fn add_clip(event: PointerEvent) {
    if double_click.is_on_one_spot() { editing.add(position, places.of_pointer(event).minute) }
  }

  <svg
    class="lane"
    viewBox="0 0 {minutes_in_day} 100"
    preserveAspectRatio="none"
    role="img"
    aria-label="What would drift out of {pen.name}"
    on.dblclick={add_clip(event)}
  >
    <path class="risk" d={@risk.drifting}/>
    <path class="unknown" d={@risk.unknown}/>
  </svg>
}

// The block lasts until the pipe has cleared, and has a bar for what each pulse loses.
view ClipBlock(shown: Forecast, ...button) {
  live clip = shown.clip
  live pulses = shown.pulse_outcomes()
  live outcome = shown.outcome()
  live room = labels.room_beside(desk.farm, @clip)
  live notes = starts.notes(desk.farm, @clip)

  <button
    id="clip-{@clip.id}"
    class="plain clip"
    aria-label="{shown.pen.name} at {day.minute_text(@clip.minute)}"
    aria-pressed={desk.selected?.clip.id == @clip.id}
    data-tip={if @notes.is_empty() { none } else { starts.notes_text(@notes) }}
    on.mousedown={event.prevent_default()}
    on.click={await focus.choose(@clip.id)}
    on.focus={focus.arrive_at(@clip.id)}
    on.keydown={keys.press_on_clip(event)}
    style.top="{F64(@clip.pen) * 100.0 / F64(desk.farm.pens.size)}%"
    style.left="{across(@clip.start())}%"
    style.width="{across(shown.cleared_at() - @clip.start())}%"
    style.--room="{across(@room.seconds)}cqw"
    ...
  >
    <svg viewBox="0 0 {@clip.pulses} 100" preserveAspectRatio="none" aria-hidden="true">
      <path class="lost" d={charts.bars(@pulses.map(it => it.share(it.lost() - it.unknown)))}/>
      <path class="unknown" d={charts.bars(@pulses.map(it => it.share(it.unknown)))}/>
    </svg>
    <span class="label {@room.side.name}">
      <b>
        if @outcome.unknown > 0 { "?" } else { {words.percent_lost(@outcome)} }
      </b>
    </span>
    if @notes.has(:pinned) { <i class="mark pinned"><Icon name={icons.pin}/></i> }
    if @notes.any(note => note != :pinned) {
      <i class="mark rule-broken"><Icon name={icons.triangle_alert}/></i>
    }
  </button>
}
