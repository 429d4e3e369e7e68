// Replays the currents through a clip, a pulse at a time.
import ./clip { Clip }
import ./currents { Currents, Shift }
import ./fall { Fall, eaten_among }
import ./ledger { Ledger, gram }
import ./pen { Pen }
import ./plan { Plan }
import ./pulses {
  Pause, Pulse, full_pause, pause_before, pause_between, pulse_fall, pulse_of, room_for, wet_period,
}

part proofs/forecast

pub type Blower = idle | blowing(pulse: Int) | pausing(after_pulse: Int) | clearing(seconds: Int)

// `first_pause` comes before the first pulse. `falls` has one for each pulse, which every second of
// that pulse follows.
pub type Forecast {
  pub readonly clip: Clip,
  pub readonly pen: Pen,
  pub readonly first_pause: Pause,
  pub readonly falls: List<Fall>,
}
  claim @falls.size == @clip.pulses
  claim every it in @falls { it.amount == @clip.rate * gram and it.ends_in(@pen) }

pub fn Forecast.new(currents: Currents, pen: Pen, clip: Clip, first_pause: Pause) -> Forecast {
  claim result.clip == clip and result.pen == pen and result.first_pause == first_pause
  claim result.follows(currents)

  var falls = List<Fall>()
  for index in 0..clip.pulses {
    falls.push(pulse_fall(currents, pen, pulse_of(clip, first_pause, index)))
  }

  Forecast { clip, pen, first_pause, falls }
}

// A forecast for each of the plan's clips, in the order that they run.
pub fn of_plan(currents: Currents, plan: Plan) -> List<Forecast> {
  claim is_permutation(result.map(it => it.clip), plan.clips)
  claim every i in 1..result.size { result[i - 1].clip.minute <= result[i].clip.minute }
  claim every it in result { it.is_from(plan) }
  claim every it in result {
    it.first_pause == pause_before(plan.clips, it.clip) and it.follows(currents)
  }

  claim every it in result {
    identical(it, Forecast(currents, it.pen, it.clip, pause_before(plan.clips, it.clip)))
  }

  plan.clips
    .sorted_by(clip => clip.minute)
    .map(clip => Forecast(currents, plan.pens[clip.pen], clip, pause_before(plan.clips, clip)))
}

// The milligrams that are eaten in the end, of one pulse and of them all.
pub spec fn Forecast.eaten_in_pulse(self, index: Int) -> Int {
  it = @falls.get(index) else return 0
  eaten_among(it.portions) * @clip.pulse_seconds
}

spec fn Forecast.eaten_in_clip(self) -> Int {
  range_list(0, @falls.size).sum(index => @eaten_in_pulse(index))
}

pub fn Forecast.room_for_pulse(self, index: Int) -> Int {
  room_for(@pen, pulse_of(@clip, @first_pause, index))
}

pub fn Forecast.cleared_at(self) -> Int { @clip.end() + @pen.pipe_seconds() }

// The second by which even the clip's last pellet would have reached the bottom of the net.
pub fn Forecast.settled_at(self) -> Int { @clip.end() + @pen.seconds_to_bottom() }

pub fn Forecast.blower_at(self, time: Int) -> Blower {
  if time < @clip.start() or time >= @cleared_at() { return :idle }
  if time >= @clip.end() { return :clearing(@cleared_at() - time) }
  pulse = @clip.pulse_at(time)
  if @clip.seconds_sent(pulse, time) < @clip.pulse_seconds {
    :blowing(pulse)
  } else {
    :pausing(pulse)
  }
}

// Where one pulse's feed is at this second.
pub fn Forecast.pulse_ledger(self, index: Int, time: Int) -> Ledger {
  require 0 <= index < @falls.size
  claim result.accounted() == @clip.seconds_sent(index, time) * @clip.rate * gram
  claim result.has_no_debts()
  claim if not @holds_blower(time) { result.in_pipe == 0 }
  claim if time >= @settled_at() { result.sinking == 0 }
  claim if time >= @settled_at() { result.eaten == @eaten_in_pulse(index) }

  // The pipe holds all that was sent too lately to have reached its end.
  claim result.in_pipe
    == (@clip.seconds_sent(index, time) - @clip.seconds_sent(index, time - @pen.pipe_seconds()))
      * @clip.rate * gram

  delay = @pen.pipe_seconds()
  sent = @clip.seconds_sent(index, time)
  landed = @clip.seconds_sent(index, time - delay)
  portions = @falls[index].portions
  var account = Ledger { in_pipe: (sent - landed) * @falls[index].amount }
  for at, portion in portions {
    invariant account.accounted() == account.in_pipe + landed * portions[..at].sum(it => it.amount)
    invariant if time >= @settled_at() {
      account.eaten == eaten_among(portions[..at]) * @clip.pulse_seconds
    }

    settled = @clip.seconds_sent(index, time - delay - @pen.sink_seconds(portion.depth))
    account.sinking += (landed - settled) * portion.amount
    account.settle(portion.fate, settled * portion.amount)
  }

  account
}

// Where the whole clip's feed is at this second.
pub fn Forecast.ledger_at(self, time: Int) -> Ledger {
  claim result.accounted() == sent_by(@clip, time)
  claim result.has_no_debts()
  claim if not @holds_blower(time) { result.in_pipe == 0 }
  claim if time >= @settled_at() { result.sinking == 0 }
  claim if time >= @settled_at() { result.eaten == @eaten_in_clip() }

  ledger.sum(List.filled_by(@falls.size, index => @pulse_ledger(index, time)))
}

pub fn Forecast.outcome(self) -> Ledger {
  // In the end, all of the clip's feed is eaten or lost.
  claim result.accounted() == feed_in(@clip) and result.is_settled() and result.has_no_debts()
  claim result.eaten == @eaten_in_clip()

  @ledger_at(@settled_at())
}

pub fn Forecast.pulse_outcomes(self) -> List<Ledger> {
  List.filled_by(@falls.size, index => @pulse_ledger(index, @settled_at()))
}

// What comes of a clip that follows this pause.
pub fn outcome_of(currents: Currents, pen: Pen, clip: Clip, first_pause: Pause) -> Ledger {
  Forecast(currents, pen, clip, first_pause).outcome()
}

// The milligrams in all of the clip's pulses.
pub spec fn feed_in(clip: Clip) -> Int { clip.pulses * clip.pulse_seconds * clip.rate * gram }

// The milligrams that the blower has sent by this second, going only by the clip's settings.
pub spec fn sent_by(clip: Clip, time: Int) -> Int {
  claim if time >= clip.end() {
    result == clip.pulses * (clip.pulse_seconds * clip.rate) * gram
  }

  prove every index in 0..clip.pulses {
    time < clip.end() or clip.seconds_sent(index, time) == clip.pulse_seconds
  }

  range_list(0, clip.pulses).sum(index => clip.seconds_sent(index, time) * clip.rate) * gram
}

// Once a clip has ended, its account holds all of its rate times its time, and nothing more.
pub proof fn all_is_sent(done: Forecast, time: Int) {
  require time >= done.clip.end()
  claim done.ledger_at(time).accounted() == done.clip.grams() * gram
}

pub spec fn Forecast.holds_blower(self, time: Int) -> Bool {
  @clip.start() < time < @clip.end() + @pen.pipe_seconds()
}

pub spec fn Forecast.follows(self, currents: Currents) -> Bool {
  every index, it in @falls {
    pulse_fall(currents, @pen, pulse_of(@clip, @first_pause, index)) returns _
      and it == pulse_fall(currents, @pen, pulse_of(@clip, @first_pause, index))
  }
}

pub spec fn Forecast.is_from(self, plan: Plan) -> Bool {
  plan.clips.has(@clip) and plan.pens.get(@clip.pen) == @pen
}

// The harm that the blower's rule is there to stop. From a clip's first pulse to its last, no feed
// of any other clip is in a pipe.
pub proof fn no_feed_is_stranded(plan: Plan, running: Forecast, other: Forecast, time: Int) {
  require running.is_from(plan) and other.is_from(plan) and running.clip != other.clip
  require running.clip.start() <= time <= running.clip.end()
  claim other.ledger_at(time).in_pipe == 0
}

// With a shift, a clip's feed is eaten and lost just as it would be with none, if the clip started
// that many minutes earlier.
pub proof fn a_shift_is_an_earlier_start(
  written: Currents,
  shift: Shift,
  shown: Forecast,
  earlier: Forecast,
) {
  require written.shift == 0 and earlier.follows(written)
  require shown.follows(written.with_shift(shift))
  require shown.pen == earlier.pen and shown.first_pause == earlier.first_pause
  require earlier.clip == Clip { ..shown.clip, minute: earlier.clip.minute }
  require earlier.clip.minute == shown.clip.minute - shift
  claim shown.falls == earlier.falls
  claim shown.outcome().eaten == earlier.outcome().eaten
  claim shown.outcome().written_off() == earlier.outcome().written_off()

  prove every index in 0..shown.clip.pulses { shown.falls[index] == earlier.falls[index] } by {
    a_pulse_falls_alike(
      written,
      shift,
      shown.pen,
      pulse_of(shown.clip, shown.first_pause, index),
      pulse_of(earlier.clip, earlier.first_pause, index),
    )
  }
}

spec fn pulse_end(clip: Clip, index: Int) -> Int { clip.pulse_start(index) + clip.pulse_seconds }

spec fn ends_a_pulse(plan: Plan, pen: Int, second: Int) -> Bool {
  any clip in plan.clips {
    clip.pen == pen and any index in 0..clip.pulses { pulse_end(clip, index) == second }
  }
}

// If two plans send a pen pulses at the same seconds, a pulse that's in both is eaten and lost
// alike, whichever clip it's in, and whatever the other pens get.
pub proof fn only_the_pulses_matter(
  currents: Currents,
  one: Plan,
  other: Plan,
  a: Forecast,
  b: Forecast,
  i: Size,
  j: Size,
) {
  require of_plan(currents, one).has(a) and of_plan(currents, other).has(b)
  require a.clip.pen == b.clip.pen and a.pen == b.pen
  require every second: Int {
    ends_a_pulse(one, a.clip.pen, second) == ends_a_pulse(other, b.clip.pen, second)
  }

  require i < a.clip.pulses and j < b.clip.pulses and a.clip.pulse_start(i) == b.clip.pulse_start(j)
  require a.clip.pulse_seconds == b.clip.pulse_seconds and a.clip.rate == b.clip.rate
  claim a.falls[i] == b.falls[j]

  the_pause_is_since_the_last_pulse(one, a.clip, i)
  the_pause_is_since_the_last_pulse(other, b.clip, j)
  prove a.first_pause == pause_before(one.clips, a.clip)
    and b.first_pause == pause_before(other.clips, b.clip)
  prove pulse_of(a.clip, a.first_pause, i) == pulse_of(b.clip, b.first_pause, j)
}
