// What the keys do. Where Tab goes is in focus.stet.
import widgets/shortcuts { Command }
import ./desk
import ./editing
import ./replay

pub type Shortcut = play | previous | next | duplicate | delete | undo | redo

pub const commands: List<Command<Shortcut>> = [
  Command { id: :play, label: "Play or pause", keys: "p" },
  Command { id: :previous, label: "Previous clip", keys: "," },
  Command { id: :next, label: "Next clip", keys: "." },
  Command { id: :duplicate, label: "Duplicate the clip", keys: "d" },
  Command { id: :delete, label: "Delete the clip", keys: "delete" },
  Command { id: :undo, label: "Undo", keys: "mod+z" },
  Command { id: :redo, label: "Redo", keys: "mod+shift+z" },
]

var listener = shortcuts.Listener()

pub fn press(event: KeyEvent) {
  // In the middle of a drag, a shortcut or a control could save or swap the clip that's in hand.
  if desk.is_holding {
    if event.key != "Escape" { event.prevent_default() }
    return
  }

  shortcut = @listener.press(event, commands) else return
  match shortcut {
    :play => replay.toggle()
    :previous => replay.watch_neighbor(-1)
    :next => replay.watch_neighbor(1)
    :duplicate => editing.duplicate()
    :delete => editing.delete()
    :undo => desk.step_back()
    :redo => desk.step_forward()
  }
}

// The arrow keys move a clip only while it has the focus.
pub fn press_on_clip(event: KeyEvent) {
  if desk.is_holding { return }
  if event.alt or event.meta or event.key is not "ArrowLeft" | "ArrowRight" { return }
  event.prevent_default()
  minutes = if event.shift { 15 } else { 1 }
  editing.nudge(if event.key == "ArrowLeft" { -minutes } else { minutes })
}
