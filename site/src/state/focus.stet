// Keeps the focus and the selection on the same clip, so that every key acts on that one.
import browser
import page
import ./desk
import ./replay

var is_in_lanes = false

pub fn set_in_lanes(is_inside: Bool) { @is_in_lanes = is_inside }

// For a clip that's clicked or lifted. Taking the focus enters any setting that's been typed, while
// its own clip is still selected. A mere press doesn't take it, since the page could then move
// before the click or the drag.
pub fn choose(id: Int) {
  document.query_selector("#clip-{id}")?.focus(prevent_scroll: true, focus_visible: false)
  await next_draw()
  replay.watch(id)
}

// A clip that gets the focus is selected.
pub fn arrive_at(id: Int) {
  if desk.selected?.clip.id != id { replay.watch(id) }
}

// If a clip has the focus and another is selected, the focus goes too.
task follow_selection {
  restart on desk.selected?.clip.id

  if page.exists(".clip:focus") { Window.focus_match(".clip[aria-pressed=true]", 0) }
}

// Tab selects each clip in turn. But Shift+Tab stops only at the selected one, since the way back
// to its settings is through the clips before it.
pub fn is_tab_stop(minute: Int) -> Bool {
  selected = desk.selected?.clip.minute else return true
  if @is_in_lanes { minute >= selected } else { minute <= selected }
}
