// Finds nearby times with slacker water.
import ./clip { Clip }
import ./currents { Currents, Period, is_measured }
import ./day { Minute }
import ./forecast { Forecast, feed_in }
import ./ledger { Ledger }
import ./plan { Plan }

part proofs/advice

import ./pen { Pen }

// These three are in minutes.
pub const reach = 120
const step = 5
const least_spacing = 30

const most_suggestions = 3

// A clip at one start, with how fast the water runs while it feeds, and what comes of it.
pub data Suggestion { clip: Clip, speed: Int, outcome: Ledger }

// From the clip's first pulse until its last pellet could have reached the bottom of the net.
fn span(pen: Pen, clip: Clip) -> Period {
  Period { from: clip.minute, to: forecast.wet_period(pen, clip.start(), clip.end()).to }
}

// The mean current down to the deepest fish, in as much of the clip's time as is known.
fn known_speed(currents: Currents, pen: Pen, clip: Clip) -> Int? {
  currents.mean_speed(span(pen, clip), pen.feeding_bottom)
}

// The clip's mean current, or none if any of its time is unknown.
pub fn water_speed(currents: Currents, plan: Plan, clip: Clip) -> Int? {
  pen = plan.pens[clip.pen]
  if not currents.covers(span(pen, clip)) { return none }
  known_speed(currents, pen, clip)
}

fn outcome_of(currents: Currents, pen: Pen, clip: Clip) -> Ledger {
  Forecast(currents, pen, clip).outcome()
}

// Every second that any of the clip's feed could be on its way has been measured.
spec fn is_all_measured(currents: Currents, pen: Pen, clip: Clip) -> Bool {
  every second in clip.start()
      ..clip.end() + pen.pipe_seconds() + pen.sink_seconds(pen.net_depth * 100) {
    is_measured(currents.readings, currents.bridge, second / 60)
  }
}

// The new time's water is slower than what the clip is known to meet. It may be just as fast only
// if the move gets the clip out of a gap.
spec fn is_slacker(currents: Currents, pen: Pen, clip: Clip, moved: Clip) -> Bool {
  now = known_speed(currents, pen, clip) else return true
  known_speed(currents, pen, moved) is some(speed)
    and (speed < now or (speed == now and not currents.covers(span(pen, clip))))
}

// Only the start changes, to a measured time within two hours that has slacker water and saves at
// least 1% of the feed.
spec fn is_good_move(currents: Currents, pen: Pen, clip: Clip, moved: Clip) -> Bool {
  opaque
  saving =
    outcome_of(currents, pen, clip).written_off() - outcome_of(currents, pen, moved).written_off()
  moved == Clip { ..clip, minute: moved.minute }
    and is_all_measured(currents, pen, moved)
    and is_slacker(currents, pen, clip, moved)
    and (moved.minute - clip.minute).abs() <= 120
    and saving * 100 >= feed_in(clip)
}

spec fn Suggestion.is_sound(self, currents: Currents, plan: Plan, clip: Clip) -> Bool {
  plan.has_room_for(@clip)
    and is_good_move(currents, plan.pens[@clip.pen], clip, @clip)
    and @outcome == outcome_of(currents, plan.pens[@clip.pen], @clip)
    and water_speed(currents, plan, @clip) == @speed
}

// The best few starts for the clip, which aren't too close together to be a real choice.
pub fn suggest(currents: Currents, plan: Plan, clip: Clip) -> List<Suggestion> {
  claim every it in result { it.is_sound(currents, plan, clip) }

  var better = better_starts(currents, plan, clip), chosen = List<Suggestion>()

  // Among those that lose the same percentage, the smallest move comes first.
  better.sort_by(
    it => (it.outcome.lost() * 100 / it.outcome.total(), (it.clip.minute - clip.minute).abs())
  )
  for candidate in better {
    is_apart = chosen.all(it => (it.clip.minute - candidate.clip.minute).abs() >= least_spacing)
    if is_apart and chosen.size < most_suggestions { chosen.push(candidate) }
  }

  chosen
}

// The free starts within reach that have slacker water, and save at least 1% of the clip's feed.
fn better_starts(currents: Currents, plan: Plan, clip: Clip) -> List<Suggestion> {
  claim every it in result { it.is_sound(currents, plan, clip) }

  pen = plan.pens[clip.pen]
  speed_now = known_speed(currents, pen, clip)
  is_all_known = currents.covers(span(pen, clip))
  lost_now = outcome_of(currents, pen, clip).lost()
  var found = List<Suggestion>()
  for shift in -reach..=reach {
    minute = Minute.of(clip.minute + shift) else continue
    moved = Clip { ..clip, minute }
    if minute % step != 0 or not plan.has_room_for(moved) { continue }
    speed = water_speed(currents, plan, moved) else continue
    if speed_now is some(now) and (speed > now or (speed == now and is_all_known)) { continue }
    outcome = outcome_of(currents, pen, moved)
    if (lost_now - outcome.lost()) * 100 >= outcome.total() {
      found.push(Suggestion { clip: moved, speed, outcome })
    }
  }

  found
}

// Moves each clip to its best suggestion. The one that loses the most chooses first.
pub fn improve(currents: Currents, plan: Plan) -> Plan {
  claim has_only_good_moves(currents, plan, result)

  var improved = plan
  queue = worst_first(currents, plan)
  for at, worst in queue {
    invariant has_only_good_moves(currents, plan, improved)
    invariant every i in at..queue.size { improved.clips.has(queue[i]) }

    best = suggest(currents, improved, worst).first() else continue
    improved.put(best.clip) catch _ { panic("there's room for a suggestion") }
  }

  improved
}

fn worst_first(currents: Currents, plan: Plan) -> List<Clip> {
  claim is_permutation(result, plan.clips)
  claim every clip in result { plan.clips.has(clip) }
  claim every j in 0..result.size {
    every i in 0..j { result[i].id != result[j].id }
  }

  forecast.of_plan(currents, plan).sorted_by(it => -it.outcome().lost()).map(it => it.clip)
}

// No pen changes, and no clip comes or goes. Each clip stays as it was, or makes one good move.
spec fn has_only_good_moves(currents: Currents, before: Plan, after: Plan) -> Bool {
  after.pens == before.pens
    and after.clips.size == before.clips.size
    and every i, clip in before.clips {
      after.clips[i] == clip or is_good_move(currents, before.pens[clip.pen], clip, after.clips[i])
    }
}

// The harm that "Move all" must never do, in the figures of the timeline's heading.
pub proof fn the_day_never_loses_more(currents: Currents, plan: Plan, improved: Plan) {
  require improve(currents, plan) returns _ and improved == improve(currents, plan)
  require can_be_replayed(currents, plan) and can_be_replayed(currents, improved)
  claim whole_day(currents, improved).accounted() == whole_day(currents, plan).accounted()
  claim whole_day(currents, improved).written_off() <= whole_day(currents, plan).written_off()

  the_day_is_its_clips(currents, plan)
  the_day_is_its_clips(currents, improved)
  prove has_only_good_moves(currents, plan, improved)
  good_moves_add_up(currents, plan.pens, plan.clips, improved.clips)
}

fn whole_day(currents: Currents, plan: Plan) -> Ledger {
  forecast.day_outcome(forecast.of_plan(currents, plan))
}

// None of the plan's forecasts panics.
spec fn can_be_replayed(currents: Currents, plan: Plan) -> Bool {
  whole_day(currents, plan) returns _
    and every clip in plan.clips { outcome_of(currents, plan.pens[clip.pen], clip) returns _ }
}
