// The page's title and its main buttons.
import icons { Icon }
import ../rules/currents { shift_text }
import ../state/desk
import ../state/pens
import ../words
import ./help { Help }
import ./hours_dialog { HoursDialog }
import ./pen_dialog { PenDialog }
import ./readings_dialog { ReadingsDialog }

pub view TopBar() {
  var is_pasting = false
  var wants_help = false
  var is_setting_hours = false

  <header class="top">
    <h1><Icon name={icons.fish}/>"Salmon Feed Pulse Planner"</h1>
    <p class="muted">"Drag a feeding clip along the day, and see which pulses drift out."</p>
    if desk.is_sample { <span class="badge warning">"Sample currents"</span> }
    if desk.log.shift != 0 {
      <span class="badge primary">"Currents {shift_text(desk.log.shift)}"</span>
    }
    <div class="row">
      <button
        class="ghost icon"
        aria-label="Undo"
        data-tip="Undo"
        disabled={not desk.can_undo}
        on.click={desk.step_back()}
      >
        <Icon name={icons.undo_2}/>
      </button>
      <button
        class="ghost icon"
        aria-label="Redo"
        data-tip="Redo"
        disabled={not desk.can_redo}
        on.click={desk.step_forward()}
      >
        <Icon name={icons.redo_2}/>
      </button>
      <button
        class="ghost icon"
        aria-label="How it works"
        data-tip="How it works"
        on.click={@wants_help = true}
      >
        <Icon name={icons.info}/>
      </button>
      <button class="ghost" data-tip="Feeding hours" on.click={@is_setting_hours = true}>
        <Icon name={icons.clock}/>
        "Hours {words.minutes(desk.farm.hours.opens, desk.farm.hours.closes)}"
      </button>
      <button class="ghost" aria-label="Add a pen" on.click={pens.open_new()}>
        <Icon name={icons.plus}/>"Pen"
      </button>
      <button class="primary" on.click={@is_pasting = true}>
        <Icon name={icons.clipboard_paste}/>"Paste currents"
      </button>
    </div>
  </header>
  if pens.opened is some(opened) { <PenDialog opened={opened}/> }
  if @wants_help { <Help on.close={@wants_help = false}/> }
  if @is_setting_hours { <HoursDialog on.close={@is_setting_hours = false}/> }
  if @is_pasting { <ReadingsDialog on.close={@is_pasting = false}/> }
}
