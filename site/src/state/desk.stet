// The operator's work, which is saved in the browser, and the forecasts that follow from it.
import json { Json }
import storage
import extra/undo
import ../rules/clip { Clip }
import ../rules/currents { Currents, Interval, Shift }
import ../rules/forecast { Forecast }
import ../rules/plan { Hours, Plan }
import ../rules/readings { Unit }
import ../rules/sample
import ../rules/schedule { Source }
import ../rules/totals

// The readings are kept as they were pasted, so that they can be corrected.
pub data Log { text: Text, unit: Unit, interval: Interval? = none, shift: Shift = 0 }

pub data Work { plan: Plan, log: Log }
pub Work is Json

pub const sample_log = Log { text: sample.readings, unit: :centimeters }

live saved = storage.slot(
  "feed-plan",
  Work { plan: sample.plan(), log: sample_log },
  on.outside_change: forget_history(),
)

// A clip that's being dragged. The page shows it in its new place, but that isn't saved yet.
var held: Clip? = none
pub live is_holding = @held is not none

pub live is_unreadable = @saved.is_unreadable
pub live saved_work = @saved.value
pub live log = @saved.value.log
pub live farm = with_held(@saved.value.plan, @held)

live as_written = readings.parse(@log.text, @log.unit, interval: @log.interval) catch _ {
  Currents([], [])
}

pub live water = @as_written.with_shift(@log.shift)

pub live is_sample = sample.is_source_of(@water)
pub live source: Source = if @is_sample { :sample } else { :measured }
pub live is_log_unreadable = @water.readings.is_empty()
pub live forecasts = forecast.of_plan(@water, @farm)
pub live day_outcome = totals.day_outcome(@forecasts)

var selected_id: Int? = @forecasts.max_by(it => it.outcome().drifted)?.clip.id
pub live selected: Forecast? = @forecasts.first_where(it => it.clip.id == @selected_id)

// Another tab may have taken the held clip's place, and then it stays where it was.
fn with_held(take plan: Plan, clip: Clip?) -> Plan {
  if clip is some(moved) {
    plan.put(moved) catch _ {}
  }

  plan
}

pub fn hold(clip: Clip?) { @held = clip }

pub fn put_down() { set_plan(@farm) }

pub fn select(id: Int) { @selected_id = id }

// A run of changes to one clip with one of these controls is a single step for Undo.
pub type Control = rate | pulse | pause | repeat | arrow_keys

var history = undo.History<Work>.new(max_steps: 200)
var last_run: (Int, Control)? = none

pub live can_undo = @history.can_undo()
pub live can_redo = @history.can_redo()

fn save(take work: Work, run: (Int, Control)? = none) {
  @held = none
  if work == @saved.value { return }
  if run is none or run != @last_run { @history.record(@saved.value) }
  @last_run = run
  @saved.set(work)
}

pub fn set_plan(take plan: Plan) { save(Work { plan, log: @log }) }

pub fn set_hours(hours: Hours) {
  var plan = @farm
  plan.set_hours(hours)
  set_plan(plan)
}

pub fn set_log(take pasted: Log) { save(Work { plan: @farm, log: pasted }) }

pub fn put(clip: Clip, control: Control?) {
  var work = @saved.value
  work.plan.put(clip)
  save(work, run: control.map(it => (clip.id, it)))
}

pub fn step_back() {
  var work = @saved.value
  if @history.undo(edit work) { restore(work) }
}

pub fn step_forward() {
  var work = @saved.value
  if @history.redo(edit work) { restore(work) }
}

fn restore(take work: Work) {
  @held = none
  @last_run = none
  @saved.set(work)
}

// Otherwise Undo, or a clip that's put down, would erase what another tab has done.
fn forget_history() {
  @held = none
  @last_run = none
  @history.clear()
}
