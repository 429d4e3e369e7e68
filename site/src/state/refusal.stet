// Why the last change to a clip was refused. The reason shows in the clip's settings, until the
// plan or the selection changes.
//
// The press that leaves a field may refuse what was typed, and make such a change too. So the
// reason for a typed setting goes on to a toast, unless the operator has had a chance to read it.
import runs { race }
import widgets/toasts
import ../rules/clip { Clip }
import ../rules/day
import ../rules/plan { Plan }
import ./desk
import ./double_click

// `unread` has the words for the toast, for as long as one is owed.
data Refusal { plan: Plan, clip_id: Int, reason: Text, unread: Text? }

var latest: Refusal? = none

pub live reason: Text? = if @latest is some(it)
    and it.plan == desk.farm
    and it.clip_id == desk.selected?.clip.id {
  it.reason
} else {
  none
}

// A toast that's owed for an earlier refusal is still owed.
pub fn show(clip: Clip, why: Str) {
  @latest = Refusal { plan: desk.farm, clip_id: clip.id, reason: why, unread: @latest?.unread }
}

pub fn show_for_typing(clip: Clip, why: Str) {
  name = "{desk.farm.pens[clip.pen].name} at {day.minute_text(clip.minute)}"
  unread = "What you typed for {name} wasn't used. {why}"
  @latest = Refusal { plan: desk.farm, clip_id: clip.id, reason: why, unread }
}

pub fn mark_read() {
  if edit @latest is some(it) { it.unread = none }
}

pub fn withdraw() {
  if @latest.take()?.unread is some(text) { toasts.show(text, kind: :warning, duration: 0s) }
}

task withdraw_when_stale {
  run while @latest is not none and @reason is none

  withdraw()
}

// It has been read once a key is let go, or at any press that's too late to be a double click's.
task await_reading {
  run while @latest?.unread is not none
  restart on @latest?.unread

  await race(
    () => await Window.wait_for(["keyup"]),
    () => {
      await sleep(double_click.longest_gap)
      _ = await Window.wait_for_input(false)
    },
  )

  mark_read()
}
