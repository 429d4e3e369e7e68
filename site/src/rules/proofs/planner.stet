// What stays true of a day while its meals are added and moved.
part of planner

// Each pen has its own list, of unpinned clips.
spec fn are_menus(menus: [List<Meal>]) -> Bool {
  every pen, meals in menus {
    every it in meals { it.clip.pen == pen and not it.clip.is_pinned }
  }
}

spec fn is_among(meals: [Meal], clip: Clip) -> Bool {
  any it in meals { clip == Clip { ..it.clip, id: clip.id } }
}

spec fn is_laid_from(menus: [List<Meal>], day: Plan) -> Bool {
  menus.size == day.pens.size and every clip in day.clips {
    clip.is_pinned or (is_among(menus[clip.pen], clip) and is_well_placed(day, clip))
  }
}

proof fn a_meal_is_added(menus: [List<Meal>], was: Plan, now: Plan, clip: Clip) {
  require is_laid_from(menus, was) and fits(was, clip) and not clip.is_pinned
  require is_among(menus[clip.pen], clip) and meals_left(was, clip.pen) > 0
  require now.pens == was.pens and now.hours == was.hours and now.clips == was.clips + [clip]
  claim has_same_pins(was, now) and is_laid_from(menus, now)
}

proof fn a_meal_is_moved(menus: [List<Meal>], was: Plan, now: Plan, at: Size, clip: Clip) {
  require is_laid_from(menus, was) and fits(was, clip) and not clip.is_pinned
  require is_among(menus[clip.pen], clip) and at < was.clips.size
  require was.clips[at].id == clip.id
    and was.clips[at].pen == clip.pen
    and not was.clips[at].is_pinned
  require now.pens == was.pens and now.hours == was.hours
  require now.clips == was.clips.with_item_at(at, clip)
  claim has_same_pins(was, now) and is_laid_from(menus, now)
}

proof fn offered_clips_are_meals(currents: Currents, pinned: Plan, menus: [List<Meal>], day: Plan) {
  require is_laid_from(menus, day)
  require every meals in menus {
    every it in meals { is_meal(currents, pinned, it.clip) }
  }

  claim every clip in day.clips { clip.is_pinned or is_meal(currents, pinned, clip) }
}

proof fn a_share_is_rounded_up(feed: Int, meals: Int, share: Int, eaten: Int) {
  require meals > 0 and (share - 1) * meals < feed <= share * meals
  claim (eaten * meals >= feed) == (eaten >= share)
}
