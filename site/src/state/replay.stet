// The playhead, and the clip that it's showing.
import ../rules/clip { Clip }
import ../rules/day { seconds_in_day }
import ../rules/forecast { Forecast }
import ./desk

pub const speeds = [1, 10, 60, 600]

pub var speed = 10
pub var is_playing = false

// The playhead rides on the selected clip, so that moving the clip shows the same pulse in other
// water. `carrier` is that clip as it was when the playhead was put at `mark`.
var mark = F64(desk.selected.map(it => busy_moment(it)) else 0)
var carrier: Clip? = desk.selected?.clip

live carried_by = if @carrier is some(then) and desk.farm.clip(then.id) is some(now) {
  now.start() - then.start()
} else {
  0
}

// In seconds from midnight.
pub live time = (@mark + F64(@carried_by)).clamp(0.0, F64(seconds_in_day))
pub live second = @time.to_int_clamped(0, seconds_in_day)

// The replay follows the blower. Between clips it stays with the one that ran last.
live shown_id = desk.forecasts.last_where(it => it.clip.start() <= @second)?.clip.id

pub live shown: Forecast? =
  desk.forecasts.first_where(it => @shown_id is none or it.clip.id == @shown_id)

live is_on_selected =
  desk.selected is some(it) and it.clip.id == @shown_id and @second <= it.settled_at()

// Halfway through the clip, as a pulse begins to land.
fn busy_moment(of: Forecast) -> Int {
  of.clip.pulse_start(of.clip.pulses / 2) + of.pen.pipe_seconds() + of.clip.pulse_seconds / 3
}

pub fn seek(to: F64) {
  @mark = to
  @carrier = none
  if @is_on_selected { @carrier = desk.selected?.clip }
}

// Selects the clip, and brings the playhead to it unless it's there already.
pub fn watch(id: Int) {
  desk.select(id)
  chosen = desk.selected else return
  seek(if @is_on_selected { @time } else { F64(busy_moment(chosen)) })
}

// Goes round the day's clips, forward or back.
pub fn watch_neighbor(step: Int) {
  if desk.forecasts.is_empty() { return }
  id = desk.selected?.clip.id
  next = desk.forecasts.find_where(it => it.clip.id == id).map(at => at + step) else 0
  watch(desk.forecasts[next.floor_mod(desk.forecasts.size)].clip.id)
}

pub fn set_speed(times: Int) { @speed = times }

pub fn toggle() {
  if not @is_playing and @second == seconds_in_day { seek(0.0) }
  @is_playing = not @is_playing
}

task play {
  run while @is_playing

  var last_frame = await Window.next_frame()
  while @second < seconds_in_day {
    now = await Window.next_frame()

    // A hidden tab gets no frames, so a long gap counts as a short one.
    seek(@time + min(now - last_frame, 250.0) / 1000.0 * F64(@speed))
    last_frame = now
  }

  @is_playing = false
}
