// Finds nearby times with slacker water.
import ./clip { Clip }
import ./currents { Currents }
import ./day { Minute }
import ./forecast { feed_in, outcome_of }
import ./ledger { Ledger }
import ./pen { Pen }
import ./plan { Plan }
import ./pulses { Pause, full_pause, pause_before, pause_between }
import ./starts { is_all_measured, is_allowed, keeps_rules, span }
import ./totals

part proofs/advice

// These two are in minutes.
pub const reach = 120
const least_spacing = 30

const most_suggestions = 3

// A clip at one start, with how fast the water runs while it feeds, and what comes of it. `cost`
// is what it adds to the day's loss there, and `saving` is what the whole day saves by the move.
pub data Suggestion { clip: Clip, speed: Int, outcome: Ledger, cost: Int, saving: Int }

// The mean current down to the deepest fish, in as much of the clip's time as is known.
fn known_speed(currents: Currents, pen: Pen, clip: Clip) -> Int? {
  currents.mean_speed(span(pen, clip), pen.feeding_bottom)
}

// The clip's mean current, or none if any of its time is unknown.
pub fn water_speed(currents: Currents, plan: Plan, clip: Clip) -> Int? {
  pen = plan.pens[clip.pen]
  if not currents.covers(span(pen, clip)) { return none }
  known_speed(currents, pen, clip)
}

// How much more the other clips lose because this one cuts their first pause short. Few do, so this
// is far quicker than replaying the day.
fn cost_to_others(currents: Currents, pens: [Pen], others: [Clip], clip: Clip) -> Int {
  claim result == others.sum(other => extra_loss(currents, pens, others, clip, other))

  var cost = 0
  for at, other in others {
    invariant cost == others[..at].sum(it => extra_loss(currents, pens, others, clip, it))

    cut_short = pause_between(clip, other)
    if cut_short == full_pause { continue }
    pause = pause_before(others, other)
    cost += outcome_of(currents, pens[other.pen], other, min(pause, cut_short)).lost()
      - outcome_of(currents, pens[other.pen], other, pause).lost()
  }

  cost
}

// The new time's water is slower than what the clip is known to meet. It may be just as fast only
// if the move gets the clip out of a gap.
spec fn is_slacker(currents: Currents, pen: Pen, clip: Clip, moved: Clip) -> Bool {
  now = known_speed(currents, pen, clip) else return true
  known_speed(currents, pen, moved) is some(speed)
    and (speed < now or (speed == now and not currents.covers(span(pen, clip))))
}

// Only the start changes, to a measured time within two hours that has slacker water.
spec fn is_good_move(currents: Currents, pen: Pen, clip: Clip, moved: Clip) -> Bool {
  opaque
  moved == Clip { ..clip, minute: moved.minute }
    and is_all_measured(currents, pen, moved)
    and is_slacker(currents, pen, clip, moved)
    and (moved.minute - clip.minute).abs() <= 120
}

spec fn loss_in(currents: Currents, pens: [Pen], clip: Clip, pause: Pause) -> Int {
  pen = pens.get(clip.pen) else return 0
  outcome_of(currents, pen, clip, pause).written_off()
}

// What a day of these clips loses.
spec fn day_loss(currents: Currents, pens: [Pen], clips: [Clip]) -> Int {
  opaque
  clips.sum(clip => loss_in(currents, pens, clip, pause_before(clips, clip)))
}

spec fn Suggestion.is_sound(self, currents: Currents, plan: Plan, clip: Clip) -> Bool {
  at = plan.clips.find(clip) else return false
  after = plan.clips.with_item_at(at, @clip)
  plan.has_room_for(@clip)
    and keeps_rules(plan, @clip)
    and is_good_move(currents, plan.pens[@clip.pen], clip, @clip)
    and @outcome == outcome_of(currents, plan.pens[@clip.pen], @clip, pause_before(after, @clip))
    and water_speed(currents, plan, @clip) == @speed
    and @saving == day_loss(currents, plan.pens, plan.clips) - day_loss(currents, plan.pens, after)
    and @saving * 100 >= feed_in(clip)
}

// The best few starts for one of the plan's clips, which aren't too close together to be a real
// choice.
pub fn suggest(currents: Currents, plan: Plan, clip: Clip) -> List<Suggestion> {
  claim every it in result { it.is_sound(currents, plan, clip) }

  var better = better_starts(currents, plan, clip), chosen = List<Suggestion>()

  // Among those that cost the same percentage of the clip's feed, the smallest move comes first.
  better.sort_by(it => (it.cost * 100 / it.outcome.total(), (it.clip.minute - clip.minute).abs()))
  for candidate in better {
    is_apart = chosen.all(it => (it.clip.minute - candidate.clip.minute).abs() >= least_spacing)
    if is_apart and chosen.size < most_suggestions { chosen.push(candidate) }
  }

  chosen
}

// The allowed starts within reach that have slacker water, and save the day at least 1% of the
// clip's feed.
fn better_starts(currents: Currents, plan: Plan, clip: Clip) -> List<Suggestion> {
  claim every it in result { it.is_sound(currents, plan, clip) }

  pen = plan.pens[clip.pen]
  speed_now = known_speed(currents, pen, clip)
  is_all_known = currents.covers(span(pen, clip))
  at = plan.clips.find(clip) else panic("the clip is in the plan")
  var others = plan.clips
  _ = others.remove(at)
  cost_now = outcome_of(currents, pen, clip, pause_before(others, clip)).lost()
    + cost_to_others(currents, plan.pens, others, clip)
  var found = List<Suggestion>()
  for offset in -reach..=reach {
    minute = Minute.of(clip.minute + offset) else continue
    moved = Clip { ..clip, minute }
    if not is_allowed(plan, moved) { continue }
    speed = water_speed(currents, plan, moved) else continue
    if speed_now is some(now) and (speed > now or (speed == now and is_all_known)) { continue }
    outcome = outcome_of(currents, pen, moved, pause_before(others, moved))
    cost = outcome.lost() + cost_to_others(currents, plan.pens, others, moved)
    saving = cost_now - cost
    if saving * 100 >= outcome.total() {
      proof a_move_saves_the_difference(currents, plan.pens, plan.clips, at, others, moved)
      suggestion = Suggestion { clip: moved, speed, outcome, cost, saving }
      prove cost == added_loss(currents, plan.pens, others, moved)
      prove is_good_move(currents, pen, clip, moved)
      prove suggestion.is_sound(currents, plan, clip)
      found.push(suggestion)
    }
  }

  found
}

// Moves each unpinned clip to its best suggestion. The one that loses the most chooses first.
pub fn improve(currents: Currents, plan: Plan) -> Plan {
  claim has_only_good_moves(currents, plan, result)
  claim saves_enough(currents, plan, result)
  claim moves_by_the_rules(plan, result)

  var improved = plan
  queue = worst_first(currents, plan)
  for at, worst in queue {
    invariant has_only_good_moves(currents, plan, improved)
    invariant saves_enough(currents, plan, improved)
    invariant moves_by_the_rules(plan, improved)

    // A clip that's still to choose is in the plan as it was, which `suggest` needs.
    invariant every i in at..queue.size { improved.clips.has(queue[i]) }

    if worst.is_pinned { continue }
    best = suggest(currents, improved, worst).first() else continue
    spec was = improved
    improved.put(best.clip) catch _ { panic("there's room for a suggestion") }
    proof a_suggestion_adds_to_the_saving(currents, plan, was, improved, worst, best)
  }

  improved
}

fn worst_first(currents: Currents, plan: Plan) -> List<Clip> {
  claim is_permutation(result, plan.clips)
  claim every clip in result { plan.clips.has(clip) }
  claim every j in 0..result.size {
    every i in 0..j { result[i].id != result[j].id }
  }

  forecast.of_plan(currents, plan).sorted_by(it => -it.outcome().lost()).map(it => it.clip)
}

// No pen changes, and no clip comes or goes. Each clip stays as it was, or makes one good move.
spec fn has_only_good_moves(currents: Currents, before: Plan, after: Plan) -> Bool {
  after.pens == before.pens
    and after.clips.size == before.clips.size
    and every i, clip in before.clips {
      after.clips[i] == clip or is_good_move(currents, before.pens[clip.pen], clip, after.clips[i])
    }
}

// No pinned clip changes. Once all have moved, each that did is within the hours and keeps its
// rest.
spec fn moves_by_the_rules(before: Plan, after: Plan) -> Bool {
  after.hours == before.hours
    and after.clips.size == before.clips.size
    and every i, clip in before.clips {
      after.clips[i] == clip or (not clip.is_pinned and keeps_rules(after, after.clips[i]))
    }
}

// The day saves at least 1% of the feed in the clips that have moved.
spec fn saves_enough(currents: Currents, before: Plan, after: Plan) -> Bool {
  saving =
    day_loss(currents, before.pens, before.clips) - day_loss(currents, before.pens, after.clips)
  saving >= 0 and saving * 100 >= feed_moved(before.clips, after.clips)
}

spec fn feed_moved(before: [Clip], after: [Clip]) -> Int {
  opaque
  range_list(0, before.size).sum(i => feed_if_moved(before, after, i))
}

spec fn feed_if_moved(before: [Clip], after: [Clip], i: Int) -> Int {
  if before.get(i) is some(clip) and after.get(i) != clip { feed_in(clip) } else { 0 }
}

// In the figures of the timeline's heading, a suggestion saves what it says, and so does no harm.
pub proof fn a_suggestion_saves_what_it_says(
  currents: Currents,
  plan: Plan,
  at: Size,
  taken: Suggestion,
  after: Plan,
) {
  require at < plan.clips.size
  require suggest(currents, plan, plan.clips[at]) returns _
  require suggest(currents, plan, plan.clips[at]).has(taken)
  require after.pens == plan.pens and after.clips == plan.clips.with_item_at(at, taken.clip)
  require can_be_replayed(currents, plan) and can_be_replayed(currents, after)
  claim whole_day(currents, plan).written_off() - whole_day(currents, after).written_off()
    == taken.saving
  claim taken.saving > 0

  the_day_is_its_clips(currents, plan)
  the_day_is_its_clips(currents, after)
  prove taken.is_sound(currents, plan, plan.clips[at])
}

// The harm that "Move all" must never do, in the figures of the timeline's heading.
pub proof fn the_day_never_loses_more(currents: Currents, plan: Plan, improved: Plan) {
  require improve(currents, plan) returns _ and improved == improve(currents, plan)
  require can_be_replayed(currents, plan) and can_be_replayed(currents, improved)
  claim whole_day(currents, improved).accounted() == whole_day(currents, plan).accounted()
  claim whole_day(currents, improved).written_off() <= whole_day(currents, plan).written_off()

  the_day_is_its_clips(currents, plan)
  the_day_is_its_clips(currents, improved)
  moves_keep_the_feed(plan.clips, improved.clips)
}

fn whole_day(currents: Currents, plan: Plan) -> Ledger {
  totals.day_outcome(forecast.of_plan(currents, plan))
}

// None of the plan's forecasts panics.
spec fn can_be_replayed(currents: Currents, plan: Plan) -> Bool {
  whole_day(currents, plan) returns _ and every clip in plan.clips {
    outcome_of(currents, plan.pens[clip.pen], clip, pause_before(plan.clips, clip)) returns _
  }
}
