// What the operator can do to clips. After each change, the replay shows the clip.
import widgets/toasts
import ../rules/advice
import ../rules/clip { Clip }
import ../rules/day
import ../rules/plan { Plan }
import ../typed
import ../words
import ./desk { Control }
import ./double_click
import ./replay

// Why the last change was refused. It's out of date once the plan or the selection has changed.
data Refused { plan: Plan, id: Int, reason: Text }

var refused: Refused? = none

pub live complaint: Text? = if @refused is some(it)
    and it.plan == desk.farm
    and it.id == desk.selected?.clip.id {
  it.reason
} else {
  none
}

task forget_stale_refusal {
  run while @refused is not none and @complaint is none

  @refused = none
}

// The press that leaves a field may also put its refusal out of date, before it can be read.
var unread: Text? = none

pub fn mark_refusal_read() { @unread = none }

// A later press counts as reading it, but the rest of a double click doesn't.
task await_next_press {
  run while @unread is not none
  restart on @unread

  await sleep(double_click.longest_gap)
  _ = await Window.wait_for_input(false)
  mark_refusal_read()
}

task keep_unread_refusal {
  run while @unread is not none and @complaint is none

  toasts.show(@unread.take() else return, kind: :warning, duration: 0s)
}

fn refuse(clip: Clip, reason: Str) { @refused = Refused { plan: desk.farm, id: clip.id, reason } }

pub fn adjust(changed: Clip, control: Control?) {
  desk.put(changed, control) catch refusal {
    return refuse(changed, words.refusal(desk.farm, refusal))
  }

  @refused = none
  replay.watch(changed.id)
}

pub fn set_pen(pen: Size) {
  clip = desk.selected?.clip else return
  adjust(Clip { ..clip, pen }, none)
}

pub fn set_start(text: Str) { retype(clip => Clip { ..clip, minute: typed.start(text) }) }

pub fn set_rate(text: Str) { retype(clip => Clip { ..clip, rate: typed.rate(text) }) }

pub fn set_pulse(text: Str) {
  retype(clip => Clip { ..clip, pulse_seconds: typed.pulse(text) })
}

pub fn set_pause(text: Str) {
  retype(clip => Clip { ..clip, pause_seconds: typed.pause(text) })
}

pub fn set_repeat(text: Str) { retype(clip => Clip { ..clip, pulses: typed.repeat(text) }) }

fn retype(change: fn(Clip) -> Clip fails typed.Mistake) {
  clip = desk.selected?.clip else return
  adjust(change(clip), none) catch mistake { refuse(clip, mistake.reason) }
  name = "{desk.farm.pens[clip.pen].name} at {day.minute_text(clip.minute)}"
  @unread = @complaint.map(reason => "What you typed for {name} wasn't used. {reason}")
}

pub fn toggle_pin() {
  clip = desk.selected?.clip else return
  adjust(Clip { ..clip, is_pinned: not clip.is_pinned }, none)
}

pub fn shift(minutes: Int) {
  clip = desk.selected?.clip else return
  adjust(Clip { ..clip, minute: day.Minute.of(clip.minute + minutes) else return }, :arrow_keys)
}

// Holds the clip this far from where it's saved, or as near to that as the blower allows.
pub fn drag_by(id: Int, lanes: Int, minutes: Int) {
  clip = desk.saved_work.plan.clip(id) else return
  pen = (clip.pen + lanes).clamp(0, desk.farm.pens.size - 1)
  desk.hold(desk.farm.place_near(Clip { ..clip, pen }, clip.minute + minutes))
}

// The new clip has the selected one's settings but not its pin, and starts as near to `minute` as
// the blower allows.
pub fn add(pen: Size, minute: Int) {
  model = desk.selected?.clip else Clip { id: 0, pen, minute: 0 }
  fresh = Clip { ..model, id: desk.farm.unused_id(), pen, is_pinned: false }
  placed = desk.farm.place_near(fresh, minute) else return toasts.show(
    "The blower isn't free for that long anywhere in the day.",
    kind: :warning,
  )
  adjust(placed, none)
}

pub fn duplicate() {
  chosen = desk.selected else return
  add(chosen.clip.pen, chosen.cleared_at().ceil_div(60))
}

pub fn delete() {
  clip = desk.selected?.clip else return
  var plan = desk.farm
  plan.remove(clip.id)
  desk.set_plan(plan)
}

pub fn improve_all() {
  improved = advice.improve(desk.water, desk.farm)
  moved = desk.farm.clips.filter(clip => not improved.clips.has(clip))
  if moved.is_empty() {
    kind = if desk.farm.clips.any(clip => clip.is_pinned) { "unpinned clip" } else { "clip" }
    return toasts.show("No {kind} has a better time within two hours.")
  }

  from_gaps = moved.count(clip => advice.water_speed(desk.water, desk.farm, clip) is none)
  desk.set_plan(improved)
  toasts.show(words.moves(moved.size - from_gaps, from_gaps), kind: :success)
}
