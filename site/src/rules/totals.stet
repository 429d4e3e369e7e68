// Adds up the forecasts of a day's clips.
import ./forecast { Forecast, feed_in, sent_by }
import ./ledger { Ledger, gram }

// Where all of the day's feed is at this second.
pub fn day_ledger(forecasts: [Forecast], time: Int) -> Ledger {
  // Every gram that has been sent is in the pipe, sinking, eaten or lost.
  claim result.accounted() == forecasts.sum(it => sent_by(it.clip, time))
  claim result.has_no_debts()

  ledger.sum(forecasts.map(it => it.ledger_at(time)))
}

// The running account as the page shows it, in whole grams.
pub fn day_grams(forecasts: [Forecast], time: Int) -> Ledger {
  claim result.total() * gram == forecasts.sum(it => sent_by(it.clip, time))
  claim result.has_no_debts()

  proof sum_scaled(
    forecasts,
    gram,
    it => sent_by(it.clip, time) / gram,
    it => sent_by(it.clip, time),
  )
  day_ledger(forecasts, time).in_units(gram)
}

// What comes of all the day's feed.
pub fn day_outcome(forecasts: [Forecast]) -> Ledger {
  claim result.accounted() == forecasts.sum(it => feed_in(it.clip))
  claim result.is_settled() and result.has_no_debts()
  claim result.written_off() == forecasts.sum(it => it.outcome().written_off())

  ledger.sum(forecasts.map(it => it.outcome()))
}
