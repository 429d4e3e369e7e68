// The steps from each clip's loss to the whole day's.
part of advice

spec fn loss_in(currents: Currents, pens: [Pen], clip: Clip) -> Int {
  pen = pens.get(clip.pen) else return 0
  outcome_of(currents, pen, clip).written_off()
}

proof fn the_day_is_its_clips(currents: Currents, plan: Plan) {
  require can_be_replayed(currents, plan)

  spec whole = whole_day(currents, plan)
  claim whole.accounted() == plan.clips.sum(feed_in)
  claim whole.written_off() == plan.clips.sum(clip => loss_in(currents, plan.pens, clip))

  forecasts = forecast.of_plan(currents, plan)
  prove forecast.day_outcome(forecasts) returns _
  prove every it in forecasts { identical(plan.pens[it.clip.pen], it.pen) }
  prove every it in forecasts { outcome_of(currents, it.pen, it.clip) returns _ }
  prove every it in forecasts { outcome_of(currents, it.pen, it.clip) == it.outcome() }
  prove every it in forecasts {
    it.outcome().written_off() == loss_in(currents, plan.pens, it.clip)
  }

  sum_same(forecasts, it => it.outcome().written_off(), it => loss_in(currents, plan.pens, it.clip))
  permutation_sum(forecasts.map(it => it.clip), plan.clips, feed_in)
  permutation_sum(
    forecasts.map(it => it.clip),
    plan.clips,
    clip => loss_in(currents, plan.pens, clip),
  )
}

proof fn good_moves_add_up(currents: Currents, pens: [Pen], before: [Clip], after: [Clip]) {
  require before.size == after.size
  require every i, clip in before {
    feed_in(after[i]) == feed_in(clip)
      and loss_in(currents, pens, after[i]) <= loss_in(currents, pens, clip)
  }

  claim after.sum(feed_in) == before.sum(feed_in)
  claim after.sum(clip => loss_in(currents, pens, clip))
    <= before.sum(clip => loss_in(currents, pens, clip))

  if before.size > 0 { good_moves_add_up(currents, pens, before[1..], after[1..]) }
}
