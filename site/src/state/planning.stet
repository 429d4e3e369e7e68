// "Plan the day", and the notice that follows it.
import ../rules/planner
import ./desk { Work }
import ./replay

pub type Report = placed(meals: Size) | no_room

// A report is out of date once the work has changed. Picking a clip up doesn't change it.
data Reported { work: Work, report: Report }

var reported: Reported? = none

pub live report: Report? = if @reported is some(it) and it.work == desk.saved_work {
  it.report
} else {
  none
}

task forget_stale_report {
  run while @reported is not none and @report is none

  dismiss()
}

pub fn dismiss() { @reported = none }

pub fn plan_day() {
  day = planner.plan_day(desk.water, desk.farm) else return announce(:no_room)
  is_selection_kept = desk.selected is some(it) and day.clips.has(it.clip)
  desk.set_plan(day)
  announce(:placed(day.clips.count(clip => not clip.is_pinned)))
  if not is_selection_kept and day.clips.min_by(clip => clip.minute) is some(first) {
    replay.watch(first.id)
  }
}

fn announce(outcome: Report) {
  @reported = Reported { work: desk.saved_work, report: outcome }
}
