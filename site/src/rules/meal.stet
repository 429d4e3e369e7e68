// How much a planned meal has to give, and how many pulses that takes.
import ./clip { Clip, PulseCount }
import ./currents { Currents }
import ./fall { eaten_among }
import ./forecast { Forecast, outcome_of }
import ./ledger { gram, kilogram }
import ./limits { limits_of }
import ./pen { Pen }
import ./plan { Plan }
import ./pulses { full_pause, pause_before, pulse_fall, pulse_of }
import ./starts { is_all_measured, is_in_known_water }

pub const most_pulses = limits_of<PulseCount>.most

// `lost` is in milligrams.
pub data Meal { clip: Clip, lost: Int }

// The milligrams of a pen's ration that the plan's clips don't give it.
pub fn ration_left(currents: Currents, plan: Plan, position: Size) -> Int {
  pen = plan.pens[position]
  own = plan.clips.filter(clip => clip.pen == position)
  eaten = own.sum(clip => outcome_of(currents, pen, clip, pause_before(own, clip)).eaten)
  pen.ration * kilogram - eaten
}

pub fn meals_left(plan: Plan, position: Size) -> Int {
  plan.pens[position].meals.count - plan.clips.count(clip => clip.pen == position)
}

// The milligrams that each of a pen's remaining meals has to give, or none if it gets no more.
pub fn share(currents: Currents, plan: Plan, position: Size) -> Int? {
  spec left = ration_left(currents, plan, position)
  spec count = meals_left(plan, position)
  claim (result is none) == (left <= 0 or count <= 0)
  claim if result is some(each) { (each - 1) * count < left <= each * count }

  (feed, meals) = (ration_left(currents, plan, position), meals_left(plan, position))
  if feed <= 0 or meals <= 0 { return none }
  feed.ceil_div(meals)
}

// The clip with the fewest pulses that give this much, after a full pause. It's none if 120 aren't
// enough, or if they'd meet unknown water.
pub fn sized(currents: Currents, pen: Pen, clip: Clip, wanted: Int) -> Meal? {
  claim if result is some(it) {
    it.clip == Clip { ..clip, pulses: it.clip.pulses }
      and is_just_enough(currents, pen, clip, it.clip.pulses, wanted)
      and is_all_measured(currents, pen, it.clip)
      and it.lost == loss_of(currents, pen, it.clip)
  }

  claim every pulses in 1..=120 {
    if is_just_enough(currents, pen, clip, pulses, wanted)
        and is_all_measured(currents, pen, Clip { ..clip, pulses }) {
      result is some(it) and it.clip.pulses == pulses
    }
  }

  var so_far = 0
  for index in 0..most_pulses {
    invariant so_far == meal_yield(currents, pen, clip, index)
    invariant every fewer in 1..=index { meal_yield(currents, pen, clip, fewer) < wanted }

    so_far += replay_pulse(currents, pen, clip, index)
    if so_far >= wanted {
      enough = Clip { ..clip, pulses: index + 1 }
      if not is_in_known_water(currents, pen, enough) { return none }
      return Meal { clip: enough, lost: enough.grams() * gram - so_far }
    }
  }

  none
}

// Works out one pulse's yield, which doesn't depend on how many pulses follow.
fn replay_pulse(currents: Currents, pen: Pen, clip: Clip, index: Int) -> Int {
  require 0 <= index < 120
  claim result == pulse_yield(currents, pen, timing_of(clip), index)

  pulse_fall(currents, pen, pulse_of(clip, full_pause, index)).eaten() * clip.pulse_seconds
}

// A pulse's yield is the milligrams that are eaten of it, if its clip follows a full pause.
spec fn pulse_yield(currents: Currents, pen: Pen, clip: Clip, index: Int) -> Int {
  opaque
  if index < 0 or index >= 120 { return 0 }
  pulse = pulse_of(clip, full_pause, index)
  if not (pulse_fall(currents, pen, pulse) returns _) { return 0 }
  eaten_among(pulse_fall(currents, pen, pulse).portions) * clip.pulse_seconds
}

// The yield of a meal that has this many pulses, at the clip's start and rhythm.
pub spec fn meal_yield(currents: Currents, pen: Pen, clip: Clip, pulses: Int) -> Int {
  range_list(0, pulses).sum(index => pulse_yield(currents, pen, timing_of(clip), index))
}

// A yield depends only on a clip's start, rate, pulse and pause. With the other fields blanked, a
// meal that's given an id or more pulses is the same argument to `pulse_yield`. So the prover knows
// that its yields are the same, without looking inside that.
spec fn timing_of(clip: Clip) -> Clip {
  Clip { ..clip, id: 0, pen: 0, pulses: 1, is_pinned: false }
}

// Adding up the yields one by one gives the figure that the page shows for the clip.
pub proof fn the_pulses_add_up(currents: Currents, shown: Forecast) {
  require shown.follows(currents) and shown.first_pause == full_pause
  claim shown.outcome().eaten == meal_yield(currents, shown.pen, shown.clip, shown.clip.pulses)

  sum_same(
    range_list(0, shown.clip.pulses),
    index => shown.eaten_in_pulse(index),
    index => pulse_yield(currents, shown.pen, timing_of(shown.clip), index),
  )
}

// At the clip's start and rhythm, this many pulses give what's wanted, and no fewer do.
pub spec fn is_just_enough(
  currents: Currents,
  pen: Pen,
  clip: Clip,
  pulses: Int,
  wanted: Int,
) -> Bool {
  meal_yield(currents, pen, clip, pulses) >= wanted
    and every fewer in 1..pulses { meal_yield(currents, pen, clip, fewer) < wanted }
}

// The milligrams of a clip that aren't eaten, after a full pause.
pub spec fn loss_of(currents: Currents, pen: Pen, clip: Clip) -> Int {
  forecast.feed_in(clip) - meal_yield(currents, pen, clip, clip.pulses)
}
