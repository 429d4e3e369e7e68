// Plans the day's meals around the pinned clips.
import ./clip { Clip }
import ./currents { Currents }
import ./forecast { full_rest }
import ./meal { Meal, meals_left }
import ./plan { Plan }
import ./starts { is_allowed, is_apart }

// The pinned clips and the new meals. It's none if meals are wanted and none can be placed.
pub fn plan_day(currents: Currents, plan: Plan) -> Plan? {
  pinned = plan.without_unpinned()
  shares = List.filled_by(pinned.pens.size, pen => meal.share(currents, pinned, pen))
  menus = List.filled_by(pinned.pens.size, pen => menu(currents, pinned, pen, shares[pen]))
  thriftiest_first = menus.map(meals => meals.sorted_by(it => it.lost))

  // Feeding comes first, so meals only move once no more can be added. A move may make room for
  // another. This ends, since a meal only ever moves up its list.
  var day = pinned
  while add_round(edit day, menus) or move_round(edit day, thriftiest_first) {}
  if day.clips.size == pinned.clips.size and shares.any(it => it is not none) { return none }
  day
}

// The meals that a pen could be given, in order of time. A meal always finds the fish rested, so
// its size doesn't depend on where the others are.
fn menu(currents: Currents, plan: Plan, position: Size, share: Int?) -> List<Meal> {
  wanted = share else return []
  pen = plan.pens[position]
  var meals = List<Meal>()
  for minute in plan.hours.opens..plan.hours.closes {
    if minute % starts.step != 0 { continue }
    clip = Clip {
      id: 0,
      pen: position,
      minute,
      rate: pen.meals.rate,
      pulse_seconds: pen.meals.pulse_seconds,
      pause_seconds: pen.meals.pause_seconds,
    }

    if meal.sized(currents, pen, clip, wanted) is some(found) { meals.push(found) }
  }

  meals
}

// Goes round the pens, and gives each its next meal at the earliest start that will do. Returns
// whether any got one.
fn add_round(edit day: Plan, menus: [List<Meal>]) -> Bool {
  var has_added = false
  for pen, meals in menus {
    if meals_left(day, pen) <= 0 { continue }
    clip = first_that_fits(day, meals, day.unused_id()) else continue
    day.put(clip) catch _ { panic("there's room for a meal that fits") }
    has_added = true
  }

  has_added
}

// Swaps each new meal for the first of its pen's that fits. Returns whether any moved.
fn move_round(edit day: Plan, menus: [List<Meal>]) -> Bool {
  var has_moved = false
  for at in 0..day.clips.size {
    clip = day.clips[at]
    if clip.is_pinned { continue }
    best = first_that_fits(day, menus[clip.pen], clip.id) else panic("a meal fits where it is")
    if best == clip { continue }
    day.put(best) catch _ { panic("there's room for a meal that fits") }
    has_moved = true
  }

  has_moved
}

// The meal gets this id, and would take the place of any clip that has it.
fn first_that_fits(day: Plan, meals: [Meal], id: Int) -> Clip? {
  for it in meals {
    clip = Clip { ..it.clip, id }
    if is_allowed(day, clip) and is_apart(day, clip, full_rest) { return clip }
  }

  none
}
