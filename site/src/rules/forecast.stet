// Replays the currents through a clip, a pulse at a time.
import ./clip { Clip }
import ./currents { Currents, Shift }
import ./fall { Fall, eaten_among }
import ./ledger { Ledger, gram }
import ./pen { Pen }
import ./plan { Plan }
import ./pulses {
  Pause, Pulse, full_pause, pause_before, pause_between, pulse_fall, pulse_of, room_for, wet_period,
}

part proofs/blower, proofs/pauses, proofs/shifts

pub type Blower = idle | blowing(pulse: Int) | pausing(after_pulse: Int) | clearing(seconds: Int)

// `first_pause` comes before the first pulse. `falls` has one for each pulse, which every second of
// that pulse follows.
pub type Forecast {
  pub readonly clip: Clip,
  pub readonly pen: Pen,
  pub readonly first_pause: Pause,
  pub readonly falls: List<Fall>,
}
  claim @falls.size == @clip.pulses
  claim every it in @falls { it.amount == @clip.rate * gram and it.ends_in(@pen) }

pub fn Forecast.new(currents: Currents, pen: Pen, clip: Clip, first_pause: Pause) -> Forecast {
  claim result.clip == clip and result.pen == pen and result.first_pause == first_pause
  claim result.follows(currents)

  var falls = List<Fall>()
  for index in 0..clip.pulses {
    falls.push(pulse_fall(currents, pen, pulse_of(clip, first_pause, index)))
  }

  Forecast { clip, pen, first_pause, falls }
}

// A forecast for each of the plan's clips, in the order that they run.
pub fn of_plan(currents: Currents, plan: Plan) -> List<Forecast> {
  claim is_permutation(result.map(it => it.clip), plan.clips)
  claim every i in 1..result.size { result[i - 1].clip.minute <= result[i].clip.minute }
  claim every it in result { it.is_from(plan) }
  claim every it in result {
    it.first_pause == pause_before(plan.clips, it.clip) and it.follows(currents)
  }

  claim every it in result {
    identical(it, Forecast(currents, it.pen, it.clip, pause_before(plan.clips, it.clip)))
  }

  plan.clips
    .sorted_by(clip => clip.minute)
    .map(clip => Forecast(currents, plan.pens[clip.pen], clip, pause_before(plan.clips, clip)))
}

// The milligrams that are eaten in the end, of one pulse and of them all.
pub spec fn Forecast.eaten_in_pulse(self, index: Int) -> Int {
  it = @falls.get(index) else return 0
  eaten_among(it.portions) * @clip.pulse_seconds
}

spec fn Forecast.eaten_in_clip(self) -> Int {
  range_list(0, @falls.size).sum(index => @eaten_in_pulse(index))
}

pub fn Forecast.room_for_pulse(self, index: Int) -> Int {
  room_for(@pen, pulse_of(@clip, @first_pause, index))
}

pub fn Forecast.cleared_at(self) -> Int { @clip.end() + @pen.pipe_seconds() }

// The second by which even the clip's last pellet would have reached the bottom of the net.
pub fn Forecast.settled_at(self) -> Int { @clip.end() + @pen.seconds_to_bottom() }

pub fn Forecast.blower_at(self, time: Int) -> Blower {
  if time < @clip.start() or time >= @cleared_at() { return :idle }
  if time >= @clip.end() { return :clearing(@cleared_at() - time) }
  pulse = @clip.pulse_at(time)
  if @clip.seconds_sent(pulse, time) < @clip.pulse_seconds {
    :blowing(pulse)
  } else {
    :pausing(pulse)
  }
}

// Where one pulse's feed is at this second.
pub fn Forecast.pulse_ledger(self, index: Int, time: Int) -> Ledger {
  require 0 <= index < @falls.size
  claim result.accounted() == @clip.seconds_sent(index, time) * @clip.rate * gram
  claim result.has_no_debts()
  claim if not @holds_blower(time) { result.in_pipe == 0 }
  claim if time >= @settled_at() { result.sinking == 0 }
  claim if time >= @settled_at() { result.eaten == @eaten_in_pulse(index) }

  // The pipe holds all that was sent too lately to have reached its end.
  claim result.in_pipe
    == (@clip.seconds_sent(index, time) - @clip.seconds_sent(index, time - @pen.pipe_seconds()))
      * @clip.rate * gram

  delay = @pen.pipe_seconds()
  sent = @clip.seconds_sent(index, time)
  landed = @clip.seconds_sent(index, time - delay)
  portions = @falls[index].portions
  var account = Ledger { in_pipe: (sent - landed) * @falls[index].amount }
  for at, portion in portions {
    invariant account.accounted() == account.in_pipe + landed * portions[..at].sum(it => it.amount)
    invariant if time >= @settled_at() {
      account.eaten == eaten_among(portions[..at]) * @clip.pulse_seconds
    }

    settled = @clip.seconds_sent(index, time - delay - @pen.sink_seconds(portion.depth))
    account.sinking += (landed - settled) * portion.amount
    account.settle(portion.fate, settled * portion.amount)
  }

  account
}

// Where the whole clip's feed is at this second.
pub fn Forecast.ledger_at(self, time: Int) -> Ledger {
  claim result.accounted() == sent_by(@clip, time)
  claim result.has_no_debts()
  claim if not @holds_blower(time) { result.in_pipe == 0 }
  claim if time >= @settled_at() { result.sinking == 0 }
  claim if time >= @settled_at() { result.eaten == @eaten_in_clip() }

  ledger.sum(List.filled_by(@falls.size, index => @pulse_ledger(index, time)))
}

pub fn Forecast.outcome(self) -> Ledger {
  // In the end, all of the clip's feed is eaten or lost.
  claim result.accounted() == feed_in(@clip) and result.is_settled() and result.has_no_debts()
  claim result.eaten == @eaten_in_clip()

  @ledger_at(@settled_at())
}

pub fn Forecast.pulse_outcomes(self) -> List<Ledger> {
  List.filled_by(@falls.size, index => @pulse_ledger(index, @settled_at()))
}

// What comes of a clip that follows this pause.
pub fn outcome_of(currents: Currents, pen: Pen, clip: Clip, first_pause: Pause) -> Ledger {
  Forecast(currents, pen, clip, first_pause).outcome()
}

// The milligrams in all of the clip's pulses.
pub spec fn feed_in(clip: Clip) -> Int { clip.pulses * clip.pulse_seconds * clip.rate * gram }

// The milligrams that the blower has sent by this second, going only by the clip's settings.
pub spec fn sent_by(clip: Clip, time: Int) -> Int {
  claim if time >= clip.end() {
    result == clip.pulses * (clip.pulse_seconds * clip.rate) * gram
  }

  prove every index in 0..clip.pulses {
    time < clip.end() or clip.seconds_sent(index, time) == clip.pulse_seconds
  }

  range_list(0, clip.pulses).sum(index => clip.seconds_sent(index, time) * clip.rate) * gram
}

pub spec fn Forecast.holds_blower(self, time: Int) -> Bool {
  @clip.start() < time < @clip.end() + @pen.pipe_seconds()
}

pub spec fn Forecast.follows(self, currents: Currents) -> Bool {
  every index, it in @falls {
    pulse_fall(currents, @pen, pulse_of(@clip, @first_pause, index)) returns _
      and it == pulse_fall(currents, @pen, pulse_of(@clip, @first_pause, index))
  }
}

pub spec fn Forecast.is_from(self, plan: Plan) -> Bool {
  plan.clips.has(@clip) and plan.pens.get(@clip.pen) == @pen
}
