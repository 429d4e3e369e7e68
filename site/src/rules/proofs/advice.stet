// The steps from each clip's loss to the whole day's.
part of advice

proof fn the_day_is_its_clips(currents: Currents, plan: Plan) {
  require can_be_replayed(currents, plan)

  spec whole = whole_day(currents, plan)
  claim whole.accounted() == plan.clips.sum(feed_in)
  claim whole.written_off() == day_loss(currents, plan.pens, plan.clips)

  forecasts = forecast.of_plan(currents, plan)
  prove totals.day_outcome(forecasts) returns _
  prove every it in forecasts { identical(plan.pens[it.clip.pen], it.pen) }
  prove every it in forecasts {
    outcome_of(currents, it.pen, it.clip, pause_before(plan.clips, it.clip)) returns _
  }

  prove every it in forecasts {
    outcome_of(currents, it.pen, it.clip, pause_before(plan.clips, it.clip)) == it.outcome()
  }

  prove every it in forecasts {
    it.outcome().written_off()
      == loss_in(currents, plan.pens, it.clip, pause_before(plan.clips, it.clip))
  }

  sum_same(
    forecasts,
    it => it.outcome().written_off(),
    it => loss_in(currents, plan.pens, it.clip, pause_before(plan.clips, it.clip)),
  )
  permutation_sum(forecasts.map(it => it.clip), plan.clips, feed_in)
  permutation_sum(
    forecasts.map(it => it.clip),
    plan.clips,
    clip => loss_in(currents, plan.pens, clip, pause_before(plan.clips, clip)),
  )
}

proof fn moves_keep_the_feed(before: [Clip], after: [Clip]) {
  require before.size == after.size
  require every i, clip in before { feed_in(after[i]) == feed_in(clip) }
  claim after.sum(feed_in) == before.sum(feed_in)

  if before.size > 0 { moves_keep_the_feed(before[1..], after[1..]) }
}

// How much more `other` loses once `clip` has joined the others.
spec fn extra_loss(
  currents: Currents,
  pens: [Pen],
  others: [Clip],
  clip: Clip,
  other: Clip,
) -> Int {
  pause = pause_before(others, other)
  cut_short = pause_between(clip, other)
  if pause <= cut_short { return 0 }
  loss_in(currents, pens, other, cut_short) - loss_in(currents, pens, other, pause)
}

spec fn added_loss(currents: Currents, pens: [Pen], others: [Clip], clip: Clip) -> Int {
  loss_in(currents, pens, clip, pause_before(others, clip))
    + others.sum(other => extra_loss(currents, pens, others, clip, other))
}

proof fn a_clip_adds_to_the_day(
  currents: Currents,
  pens: [Pen],
  clips: [Clip],
  at: Size,
  others: [Clip],
) {
  require at < clips.size and others == clips.without(at)
  claim pause_before(clips, clips[at]) == pause_before(others, clips[at])
  claim day_loss(currents, pens, clips)
    == day_loss(currents, pens, others) + added_loss(currents, pens, others, clips[at])

  clip = clips[at]

  // Each of the others loses what it did without the clip, and its extra loss.
  sums_add(
    others,
    it => loss_in(currents, pens, it, pause_before(others, it)),
    it => extra_loss(currents, pens, others, clip, it),
    it => loss_in(currents, pens, it, pause_before(clips, it)),
  )
}

proof fn sums_add(clips: [Clip], f: fn(Clip) -> Int, g: fn(Clip) -> Int, both: fn(Clip) -> Int) {
  require every it in clips { both(it) == f(it) + g(it) }
  claim clips.sum(both) == clips.sum(f) + clips.sum(g)

  if clips.size > 0 { sums_add(clips[1..], f, g, both) }
}

proof fn a_move_saves_the_difference(
  currents: Currents,
  pens: [Pen],
  clips: [Clip],
  at: Size,
  others: [Clip],
  moved: Clip,
) {
  require at < clips.size and others == clips.without(at)

  spec after = clips.with_item_at(at, moved)
  claim pause_before(after, moved) == pause_before(others, moved)
  claim day_loss(currents, pens, clips) - day_loss(currents, pens, after)
    == added_loss(currents, pens, others, clips[at]) - added_loss(currents, pens, others, moved)

  a_clip_adds_to_the_day(currents, pens, clips, at, others)
  a_clip_adds_to_the_day(currents, pens, clips.with_item_at(at, moved), at, others)
}

proof fn a_suggestion_adds_to_the_saving(
  currents: Currents,
  plan: Plan,
  was: Plan,
  now: Plan,
  clip: Clip,
  taken: Suggestion,
) {
  require has_only_good_moves(currents, plan, was) and saves_enough(currents, plan, was)
  require taken.is_sound(currents, was, clip)
  require was.clips.find(clip) is some(at) and now.clips == was.clips.with_item_at(at, taken.clip)
  claim saves_enough(currents, plan, now)

  at = was.clips.find(clip) else return
  prove feed_in(plan.clips[at]) == feed_in(clip)
  sum_differs_at(
    range_list(0, plan.clips.size),
    at,
    i => feed_if_moved(plan.clips, was.clips, i),
    i => feed_if_moved(plan.clips, now.clips, i),
  )
}
