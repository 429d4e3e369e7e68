// Plans the day's meals around the pinned clips.
import ./clip { Clip }
import ./currents { Currents }
import ./forecast { Forecast }
import ./meal { Meal, is_just_enough, loss_of, meals_left, ration_left }
import ./plan { Plan }
import ./pulses { full_pause }
import ./starts { is_all_measured, is_allowed, is_apart, keeps_gap, keeps_rules }

part proofs/planner

// The pinned clips and the new meals. It's none if meals are wanted and none can be placed.
pub fn plan_day(currents: Currents, plan: Plan) -> Plan? {
  spec kept = plan.without_unpinned()
  claim if result is some(day) { has_same_pins(plan, day) }
  claim if result is some(day) {
    every clip in day.clips {
      clip.is_pinned or (is_meal(currents, kept, clip) and is_well_placed(day, clip))
    }
  }

  claim if result is some(day) {
    is_full(currents, kept, day) and is_thrifty(currents, kept, day)
  }

  claim if result is none { is_full(currents, kept, kept) }

  pinned = plan.without_unpinned()
  var menus = List<List<Meal>>(), is_wanted = false
  for position in 0..pinned.pens.size {
    invariant menus.size == position and are_menus(menus)
    invariant every pen, meals in menus { is_whole_menu(currents, pinned, pen, meals) }

    share = meal.share(currents, pinned, position)
    is_wanted = is_wanted or share is not none
    menus.push(if share is some(wanted) { menu(currents, pinned, position, wanted) } else { [] })
  }

  // Feeding comes first, so meals only move once no more can be added. A move may make room for
  // another. This ends, since a meal only ever moves up its list.
  var day = pinned
  loop {
    invariant has_same_pins(plan, day) and is_laid_from(menus, day)

    if not add_round(edit day, menus) and not move_round(edit day, menus) { break }
  }

  proof nothing_is_missed(currents, pinned, menus, day)
  if is_wanted and day.clips.size == pinned.clips.size { return none }
  proof offered_clips_are_meals(currents, pinned, menus, day)
  day
}

// The pens, the hours and the pinned clips are the same.
spec fn has_same_pins(before: Plan, after: Plan) -> Bool {
  after.pens == before.pens
    and after.hours == before.hours
    and after.clips.filter(it => it.is_pinned) == before.clips.filter(it => it.is_pinned)
}

// The clip has its pen's rhythm and just enough pulses for its share, and is in known water.
spec fn is_meal(currents: Currents, pinned: Plan, clip: Clip) -> Bool {
  opaque
  pen = pinned.pens.get(clip.pen) else return false
  meal.share(currents, pinned, clip.pen) is some(wanted)
    and not clip.is_pinned
    and clip.rate == pen.meals.rate
    and clip.pulse_seconds == pen.meals.pulse_seconds
    and clip.pause_seconds == pen.meals.pause_seconds
    and is_just_enough(currents, pen, clip, clip.pulses, wanted)
    and is_all_measured(currents, pen, clip)
}

// The clip keeps the hours, the rest and a minute's gap, and its pen hasn't too many meals.
spec fn is_well_placed(day: Plan, clip: Clip) -> Bool {
  keeps_rules(day, clip)
    and keeps_gap(day, clip, 60)
    and day.clips.count(it => it.pen == clip.pen) <= day.pens[clip.pen].meals.count
}

// No pen that has a meal to come could be given it anywhere.
spec fn is_full(currents: Currents, pinned: Plan, day: Plan) -> Bool {
  every clip: Clip {
    if clip.id == day.unused_id() and is_meal(currents, pinned, clip) and fits(day, clip) {
      meals_left(day, clip.pen) <= 0
    }
  }
}

// No new meal would lose less if it alone were moved, and sized for its new start.
spec fn is_thrifty(currents: Currents, pinned: Plan, day: Plan) -> Bool {
  every clip in day.clips {
    every moved: Clip {
      if not clip.is_pinned
          and moved.id == clip.id
          and moved.pen == clip.pen
          and is_meal(currents, pinned, moved)
          and fits(day, moved) {
        loss_of(currents, day.pens[clip.pen], moved) >= loss_of(currents, day.pens[clip.pen], clip)
      }
    }
  }
}

// The meals that a pen could be given, in order of time. A meal always follows a full pause, so
// its size doesn't depend on where the others are.
fn menu(currents: Currents, pinned: Plan, position: Size, wanted: Int) -> List<Meal> {
  proved require position < pinned.pens.size and meal.share(currents, pinned, position) == wanted
  claim every it in result {
    it.clip.pen == position and not it.clip.is_pinned and is_meal(currents, pinned, it.clip)
  }

  claim is_whole_menu(currents, pinned, position, result)

  pen = pinned.pens[position]
  var meals = List<Meal>()
  for minute in pinned.hours.opens..pinned.hours.closes {
    invariant lists_all_before(currents, pinned, position, meals, minute)

    if minute % starts.step != 0 { continue }
    clip = Clip {
      id: 0,
      pen: position,
      minute,
      rate: pen.meals.rate,
      pulse_seconds: pen.meals.pulse_seconds,
      pause_seconds: pen.meals.pause_seconds,
    }

    if meal.sized(currents, pen, clip, wanted) is some(found) { meals.push(found) }
  }

  meals
}

// Goes round the pens, and gives each its next meal at the earliest start that will do. Returns
// whether any got one.
fn add_round(edit day: Plan, menus: [List<Meal>]) -> Bool {
  proved require are_menus(menus) and is_laid_from(menus, day)
  claim has_same_pins(old day, day) and is_laid_from(menus, day)
  claim if result { day.clips.size > old day.clips.size } else { identical(day, old day) }
  claim if not result {
    every pen, meals in menus { has_no_place(day, pen, meals) }
  }

  var has_added = false
  for pen, meals in menus {
    if meals_left(day, pen) <= 0 { continue }
    clip = first_that_fits(day, meals, day.unused_id()) else continue
    spec was = day
    day.put(clip) catch _ { panic("there's room for a meal that fits") }
    proof a_meal_is_added(menus, was, day, clip)
    has_added = true
  }

  has_added
}

// Swaps each new meal for the one of its pen's that fits and loses least. Returns whether any
// moved.
fn move_round(edit day: Plan, menus: [List<Meal>]) -> Bool {
  proved require are_menus(menus) and is_laid_from(menus, day)
  claim has_same_pins(old day, day) and is_laid_from(menus, day)
  claim day.clips.size == old day.clips.size
  claim if every clip in old day.clips { clip.is_pinned } { not result }
  claim if not result {
    identical(day, old day) and every clip in day.clips { is_settled(menus, day, clip) }
  }

  var has_moved = false
  for at in 0..day.clips.size {
    invariant has_same_pins(old day, day) and is_laid_from(menus, day)
    invariant day.clips.size == old day.clips.size
    invariant if every clip in old day.clips { clip.is_pinned } { not has_moved }
    invariant has_moved or identical(day, old day)
    invariant has_moved or every done in 0..at { is_settled(menus, day, day.clips[done]) }

    clip = day.clips[at]
    if clip.is_pinned { continue }
    thriftiest_first = menus[clip.pen].sorted_by(it => it.lost)
    best = first_that_fits(day, thriftiest_first, clip.id) else panic("a meal fits where it is")
    if best == clip { continue }
    spec was = day
    day.put(best) catch _ { panic("there's room for a meal that fits") }
    proof a_meal_is_moved(menus, was, day, at, best)
    has_moved = true
  }

  has_moved
}

// The meal gets this id, and would take the place of any clip that has it.
fn first_that_fits(day: Plan, meals: [Meal], id: Int) -> Clip? {
  claim if result is some(clip) { clip.id == id and is_among(meals, clip) and fits(day, clip) }
  claim if result is none {
    every it in meals { not fits(day, Clip { ..it.clip, id }) }
  }

  claim if result is some(clip) {
    any at, it in meals {
      clip == Clip { ..it.clip, id }
        and every sooner in 0..at { not fits(day, Clip { ..meals[sooner].clip, id }) }
    }
  }

  for it in meals {
    clip = Clip { ..it.clip, id }

    // Even a pen that has no rest needs a full pause, since its meals were sized for one.
    if is_allowed(day, clip) and is_apart(day, clip, full_pause) { return clip }
  }

  none
}

spec fn fits(day: Plan, clip: Clip) -> Bool {
  day.has_room_for(clip) and keeps_rules(day, clip) and keeps_gap(day, clip, 60)
}

// The harms that planning must never do, in the figures that the page shows. The meals don't leave
// the fish short of their ration, and none would still give its share if it were cut short.
pub proof fn a_meal_gives_just_its_share(
  currents: Currents,
  plan: Plan,
  day: Plan,
  shown: Forecast,
  cut: Forecast,
) {
  require plan_day(currents, plan) returns _ and plan_day(currents, plan) == day
  require forecast.of_plan(currents, day).has(shown) and not shown.clip.is_pinned
  require cut.follows(currents) and cut.pen == shown.pen and cut.first_pause == shown.first_pause
  require cut.clip == Clip { ..shown.clip, pulses: cut.clip.pulses }
  require shown.outcome() returns _ and cut.outcome() returns _
  require ration_left(currents, plan.without_unpinned(), shown.clip.pen) returns _

  spec meals = meals_left(plan.without_unpinned(), shown.clip.pen)
  spec feed = ration_left(currents, plan.without_unpinned(), shown.clip.pen)
  claim shown.outcome().eaten * meals >= feed
  claim if cut.clip.pulses < shown.clip.pulses { cut.outcome().eaten * meals < feed }

  prove day.clips.has(shown.clip) and is_meal(currents, plan.without_unpinned(), shown.clip)
  prove shown.first_pause == full_pause
  meal.the_pulses_add_up(currents, shown)
  meal.the_pulses_add_up(currents, cut)
  wanted = meal.share(currents, plan.without_unpinned(), shown.clip.pen) else 0
  prove plan.without_unpinned().pens[shown.clip.pen] == shown.pen
  prove is_just_enough(currents, shown.pen, shown.clip, shown.clip.pulses, wanted)
  prove meals > 0 and (wanted - 1) * meals < feed <= wanted * meals
  prove shown.outcome().eaten >= wanted
  prove cut.outcome().eaten == meal.meal_yield(currents, shown.pen, shown.clip, cut.clip.pulses)
  prove if cut.clip.pulses < shown.clip.pulses { cut.outcome().eaten <= wanted - 1 }
  a_share_is_rounded_up(feed, meals, wanted, shown.outcome().eaten)
  a_share_is_rounded_up(feed, meals, wanted, cut.outcome().eaten)
}
