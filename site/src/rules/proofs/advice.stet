// The steps from each clip's loss to the whole day's.
part of advice

proof fn the_day_is_its_clips(currents: Currents, plan: Plan) {
  require can_be_replayed(currents, plan)

  spec whole = whole_day(currents, plan)
  claim whole.accounted() == plan.clips.sum(feed_in)
  claim whole.written_off() == day_loss(currents, plan.pens, plan.clips)

  forecasts = forecast.of_plan(currents, plan)
  prove forecast.day_outcome(forecasts) returns _
  prove every it in forecasts { identical(plan.pens[it.clip.pen], it.pen) }
  prove every it in forecasts {
    outcome_of(currents, it.pen, it.clip, rest_before(plan.clips, it.clip)) returns _
  }

  prove every it in forecasts {
    outcome_of(currents, it.pen, it.clip, rest_before(plan.clips, it.clip)) == it.outcome()
  }

  prove every it in forecasts {
    it.outcome().written_off()
      == loss_in(currents, plan.pens, it.clip, rest_before(plan.clips, it.clip))
  }

  sum_same(
    forecasts,
    it => it.outcome().written_off(),
    it => loss_in(currents, plan.pens, it.clip, rest_before(plan.clips, it.clip)),
  )
  permutation_sum(forecasts.map(it => it.clip), plan.clips, feed_in)
  permutation_sum(
    forecasts.map(it => it.clip),
    plan.clips,
    clip => loss_in(currents, plan.pens, clip, rest_before(plan.clips, clip)),
  )
}

proof fn moves_keep_the_feed(before: [Clip], after: [Clip]) {
  require before.size == after.size
  require every i, clip in before { feed_in(after[i]) == feed_in(clip) }
  claim after.sum(feed_in) == before.sum(feed_in)

  if before.size > 0 { moves_keep_the_feed(before[1..], after[1..]) }
}
