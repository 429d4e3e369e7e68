// The blower sends all of a clip, and leaves none of it in a pipe for the next.
part of forecast

// Once a clip has ended, its account holds all of its rate times its time, and nothing more.
pub proof fn all_is_sent(done: Forecast, time: Int) {
  require time >= done.clip.end()
  claim done.ledger_at(time).accounted() == done.clip.grams() * gram
}

// The harm that the blower's rule is there to stop. From a clip's first pulse to its last, no feed
// of any other clip is in a pipe.
pub proof fn no_feed_is_stranded(plan: Plan, running: Forecast, other: Forecast, time: Int) {
  require running.is_from(plan) and other.is_from(plan) and running.clip != other.clip
  require running.clip.start() <= time <= running.clip.end()
  claim other.ledger_at(time).in_pipe == 0
}
