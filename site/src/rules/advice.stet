// Finds nearby times with slacker water.
import ./clip { Clip }
import ./currents { Currents, Period, is_measured }
import ./day { Minute }
import ./forecast { Forecast }
import ./ledger { Ledger }
import ./plan { Plan }

// These three are in minutes.
pub const reach = 120
const step = 5
const least_spacing = 30

const most_suggestions = 3

// A clip at one start, with how fast the water runs while it feeds, and what comes of it.
pub data Suggestion { clip: Clip, speed: Int, outcome: Ledger }

// From the clip's first pulse until its last pellet could have reached the bottom of the net.
fn span(plan: Plan, clip: Clip) -> Period {
  wet = forecast.wet_period(plan.pens[clip.pen], clip.start(), clip.end())
  Period { from: clip.minute, to: wet.to }
}

// The mean current down to the deepest fish, or none if any of the clip's time is unknown.
pub fn water_speed(currents: Currents, plan: Plan, clip: Clip) -> Int? {
  if not currents.covers(span(plan, clip)) { return none }
  currents.mean_speed(span(plan, clip), plan.pens[clip.pen].feeding_bottom)
}

// Every second that any of the clip's feed could be on its way has been measured.
spec fn is_all_measured(currents: Currents, plan: Plan, clip: Clip) -> Bool {
  pen = plan.pens[clip.pen]
  every second in clip.start()
      ..clip.end() + pen.pipe_seconds() + pen.sink_seconds(pen.net_depth * 100) {
    is_measured(currents.readings, currents.bridge, second / 60)
  }
}

spec fn is_safe_move(currents: Currents, plan: Plan, clip: Clip, moved: Clip) -> Bool {
  is_all_measured(currents, plan, moved)
    and plan.has_room_for(moved)
    and moved == Clip { ..clip, minute: moved.minute }
    and -reach <= moved.minute - clip.minute <= reach
}

// The best few starts for the clip, which aren't too close together to be a real choice.
pub fn suggest(currents: Currents, plan: Plan, clip: Clip) -> List<Suggestion> {
  claim every it in result { is_safe_move(currents, plan, clip, it.clip) }

  var better = better_starts(currents, plan, clip), chosen = List<Suggestion>()

  // Among those that lose the same percentage, the smallest move comes first.
  better.sort_by(
    it => (it.outcome.lost() * 100 / it.outcome.total(), (it.clip.minute - clip.minute).abs())
  )
  for candidate in better {
    is_apart = chosen.all(it => (it.clip.minute - candidate.clip.minute).abs() >= least_spacing)
    if is_apart and chosen.size < most_suggestions { chosen.push(candidate) }
  }

  chosen
}

// The free starts within reach that have slacker water, and save at least 1% of the clip's feed.
fn better_starts(currents: Currents, plan: Plan, clip: Clip) -> List<Suggestion> {
  claim every it in result { is_safe_move(currents, plan, clip, it.clip) }

  pen = plan.pens[clip.pen]
  speed_now = water_speed(currents, plan, clip)
  lost_now = Forecast(currents, pen, clip).outcome().lost()
  var found = List<Suggestion>()
  for shift in -reach..=reach {
    minute = Minute.of(clip.minute + shift) else continue
    moved = Clip { ..clip, minute }
    if minute % step != 0 or not plan.has_room_for(moved) { continue }
    speed = water_speed(currents, plan, moved) else continue
    if speed_now is some(now) and speed >= now { continue }
    outcome = Forecast(currents, pen, moved).outcome()
    if (lost_now - outcome.lost()) * 100 >= outcome.total() {
      found.push(Suggestion { clip: moved, speed, outcome })
    }
  }

  found
}

// Moves each clip to its best suggestion. The one that loses the most chooses first.
pub fn improve(currents: Currents, plan: Plan) -> Plan {
  claim every clip in result.clips {
    plan.clips.has(clip) or is_all_measured(currents, plan, clip)
  }

  var improved = plan
  for worst in forecast.of_plan(currents, plan).sorted_by(it => -it.outcome().lost()) {
    best = suggest(currents, improved, worst.clip).first() else continue
    improved.put(best.clip) catch _ { panic("there's room for a suggestion") }
  }

  improved
}
