// What the operator can do to clips. After each change, the replay shows the clip.
import widgets/toasts
import ../rules/advice
import ../rules/clip { Clip }
import ../rules/day
import ../typed { Mistake }
import ../words
import ./desk { Control }
import ./refusal
import ./replay

fn apply(changed: Clip, control: Control?) {
  desk.put(changed, control) catch why { fail Mistake { reason: words.refusal(desk.farm, why) } }
  refusal.withdraw()
  replay.watch(changed.id)
}

pub fn adjust(changed: Clip, control: Control?) {
  apply(changed, control) catch mistake { refusal.show(changed, mistake.reason) }
}

pub fn set_pen(pen: Size) {
  clip = desk.selected?.clip else return
  adjust(Clip { ..clip, pen }, none)
}

pub fn set_start(text: Str) { retype(clip => Clip { ..clip, minute: typed.start(text) }) }

pub fn set_rate(text: Str) { retype(clip => Clip { ..clip, rate: typed.rate(text) }) }

pub fn set_pulse(text: Str) {
  retype(clip => Clip { ..clip, pulse_seconds: typed.pulse(text) })
}

pub fn set_pause(text: Str) {
  retype(clip => Clip { ..clip, pause_seconds: typed.pause(text) })
}

pub fn set_repeat(text: Str) { retype(clip => Clip { ..clip, pulses: typed.repeat(text) }) }

fn retype(change: fn(Clip) -> Clip fails Mistake) {
  clip = desk.selected?.clip else return
  refusal.mark_read()
  apply(change(clip), none) catch mistake { refusal.show_for_typing(clip, mistake.reason) }
}

pub fn toggle_pin() {
  clip = desk.selected?.clip else return
  adjust(Clip { ..clip, is_pinned: not clip.is_pinned }, none)
}

pub fn nudge(minutes: Int) {
  clip = desk.selected?.clip else return
  adjust(Clip { ..clip, minute: day.Minute.of(clip.minute + minutes) else return }, :arrow_keys)
}

// Holds the clip this far from where it's saved, or as near to that as the blower allows.
pub fn drag_by(id: Int, lanes: Int, minutes: Int) {
  clip = desk.saved_work.plan.clip(id) else return
  pen = (clip.pen + lanes).clamp(0, desk.farm.pens.size - 1)
  desk.hold(desk.farm.place_near(Clip { ..clip, pen }, clip.minute + minutes))
}

// The new clip has the selected one's settings but not its pin, and starts as near to `minute` as
// the blower allows.
pub fn add(pen: Size, minute: Int) {
  model = desk.selected?.clip else Clip { id: 0, pen, minute: 0 }
  fresh = Clip { ..model, id: desk.farm.unused_id(), pen, is_pinned: false }
  placed = desk.farm.place_near(fresh, minute) else return toasts.show(
    "The blower isn't free for that long anywhere in the day.",
    kind: :warning,
  )
  adjust(placed, none)
}

pub fn duplicate() {
  chosen = desk.selected else return
  add(chosen.clip.pen, chosen.cleared_at().ceil_div(60))
}

pub fn delete() {
  clip = desk.selected?.clip else return
  var plan = desk.farm
  plan.remove(clip.id)
  desk.set_plan(plan)
}

pub fn improve_all() {
  improved = advice.improve(desk.water, desk.farm)
  moved = desk.farm.clips.filter(clip => not improved.clips.has(clip))
  if moved.is_empty() {
    kind = if desk.farm.clips.any(clip => clip.is_pinned) { "unpinned clip" } else { "clip" }
    return toasts.show("No {kind} has a better time within two hours.")
  }

  from_gaps = moved.count(clip => advice.water_speed(desk.water, desk.farm, clip) is none)
  desk.set_plan(improved)
  toasts.show(words.moves(moved.size - from_gaps, from_gaps), kind: :success)
}
