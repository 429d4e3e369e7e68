// What stays true of a day while its meals are added and moved.
part of planner

// Each pen has its own list, of unpinned clips.
spec fn are_menus(menus: [List<Meal>]) -> Bool {
  every pen, meals in menus {
    every it in meals { it.clip.pen == pen and not it.clip.is_pinned }
  }
}

spec fn is_among(meals: [Meal], clip: Clip) -> Bool {
  any it in meals { clip == Clip { ..it.clip, id: clip.id } }
}

spec fn is_laid_from(menus: [List<Meal>], day: Plan) -> Bool {
  menus.size == day.pens.size and every clip in day.clips {
    clip.is_pinned or (is_among(menus[clip.pen], clip) and is_well_placed(day, clip))
  }
}

proof fn a_meal_is_added(menus: [List<Meal>], was: Plan, now: Plan, clip: Clip) {
  require is_laid_from(menus, was) and fits(was, clip) and not clip.is_pinned
  require is_among(menus[clip.pen], clip) and meals_left(was, clip.pen) > 0
  require now.pens == was.pens and now.hours == was.hours and now.clips == was.clips + [clip]
  claim has_same_pins(was, now) and is_laid_from(menus, now)
}

proof fn a_meal_is_moved(menus: [List<Meal>], was: Plan, now: Plan, at: Size, clip: Clip) {
  require is_laid_from(menus, was) and fits(was, clip) and not clip.is_pinned
  require is_among(menus[clip.pen], clip) and at < was.clips.size
  require was.clips[at].id == clip.id
    and was.clips[at].pen == clip.pen
    and not was.clips[at].is_pinned
  require now.pens == was.pens and now.hours == was.hours
  require now.clips == was.clips.with_item_at(at, clip)
  claim has_same_pins(was, now) and is_laid_from(menus, now)
}

proof fn offered_clips_are_meals(currents: Currents, pinned: Plan, menus: [List<Meal>], day: Plan) {
  require is_laid_from(menus, day)
  require every meals in menus {
    every it in meals { is_meal(currents, pinned, it.clip) }
  }

  claim every clip in day.clips { clip.is_pinned or is_meal(currents, pinned, clip) }
}

proof fn a_share_is_rounded_up(feed: Int, meals: Int, share: Int, eaten: Int) {
  require meals > 0 and (share - 1) * meals < feed <= share * meals
  claim (eaten * meals >= feed) == (eaten >= share)
}

spec fn lists_all_before(
  currents: Currents,
  pinned: Plan,
  pen: Int,
  meals: [Meal],
  minute: Int,
) -> Bool {
  every clip: Clip {
    if clip.pen == pen
        and clip.minute % 5 == 0
        and pinned.hours.opens <= clip.minute < minute
        and is_meal(currents, pinned, clip) {
      is_among(meals, clip)
    }
  }
}

spec fn is_whole_menu(currents: Currents, pinned: Plan, pen: Int, meals: [Meal]) -> Bool {
  lists_all_before(currents, pinned, pen, meals, pinned.hours.closes)
    and every it in meals { it.lost == loss_of(currents, pinned.pens[pen], it.clip) }
}

spec fn has_no_place(day: Plan, pen: Size, meals: [Meal]) -> Bool {
  meals_left(day, pen) <= 0
    or every it in meals { not fits(day, Clip { ..it.clip, id: day.unused_id() }) }
}

spec fn is_settled(menus: [List<Meal>], day: Plan, clip: Clip) -> Bool {
  clip.is_pinned or any own in menus[clip.pen] {
    clip == Clip { ..own.clip, id: clip.id } and every it in menus[clip.pen] {
      it.lost >= own.lost or not fits(day, Clip { ..it.clip, id: clip.id })
    }
  }
}

proof fn nothing_is_missed(currents: Currents, pinned: Plan, menus: [List<Meal>], day: Plan) {
  require day.pens == pinned.pens and day.hours == pinned.hours and menus.size == day.pens.size
  require every pen, meals in menus { is_whole_menu(currents, pinned, pen, meals) }
  require every pen, meals in menus { has_no_place(day, pen, meals) }
  require every clip in day.clips { is_settled(menus, day, clip) }
  claim is_full(currents, pinned, day)
  claim is_thrifty(currents, pinned, day)
}
