import random
import sim
import ./clip { PauseSeconds, Rate }
import ./currents { Shift, Speed }
import ./day { Minute }
import ./fixtures { alone, crowded_plan, small_clip, small_pen, water }
import ./totals { day_ledger, day_outcome }

const ten_o_clock = 36_000

test "feed goes along the pipe, sinks, and is eaten or lost" {
  still = alone(water(_ => 0), small_pen, small_clip)
  (after, expected) = each(
    (0, Ledger {}),
    (4, Ledger { in_pipe: 1600 }),
    (13, Ledger { in_pipe: 2800, sinking: 1200 }),
    (30, Ledger { sinking: 3000, eaten: 1000 }),
    (55, Ledger { sinking: 500, eaten: 3000, uneaten: 500 }),
    (61, Ledger { in_pipe: 400, eaten: 3000, uneaten: 1000 }),
    (120, Ledger { eaten: 6000, uneaten: 2000 }),
  )
  expect still.ledger_at(ten_o_clock + after).in_units(gram) == expected
  expect still.settled_at() == ten_o_clock + 120
}

test "a current takes its share" {
  outcome = alone(water(_ => 400), small_pen, small_clip).outcome()
  expect outcome.in_units(gram) == Ledger { eaten: 3400, drifted: 4000, uneaten: 600 }
}

fn second_pulse_eaten(pause_seconds: PauseSeconds) -> Int {
  nibblers = Pen { ..small_pen, appetite: 20 }
  still = alone(water(_ => 0), nibblers, Clip { ..small_clip, pause_seconds })
  still.pulse_ledger(1, still.settled_at()).eaten / gram
}

test "a pause of up to a minute lets the fish take more of the next pulse" {
  expect second_pulse_eaten(0) == 20 * 10
  expect second_pulse_eaten(30) == 20 * 40
  expect second_pulse_eaten(each(60, 180)) == 20 * 70
}

test "a pulse is unknown if any of it is still sinking when the readings stop" {
  until_ten = water(minute => if minute <= 600 { 0 } else { none })
  just_in_time = Clip { ..small_clip, minute: 598 }
  expect alone(until_ten, small_pen, just_in_time).outcome().unknown == 0

  late = alone(until_ten, small_pen, Clip { ..just_in_time, pause_seconds: 51 })
  expect late.outcome().in_units(gram) == Ledger { eaten: 3000, uneaten: 1000, unknown: 4000 }
}

test "in the end, all of any clip is eaten or lost" (pen: Pen, clip: Clip, speed: Speed) {
  outcome = alone(water(_ => speed), pen, clip).outcome()
  expect outcome.eaten + outcome.lost() == clip.grams() * gram
}

test "each pulse meets the water of its own time, as its middle passes each depth" {
  // The current gains 1 cm/s each minute from 10:00. The first pulse's middle lands at 10:00:55,
  // and is halfway through each meter at 10:01:05, 10:01:25, 10:01:45 and 10:02:05.
  rising = water(minute => (minute - 600).clamp(0, 100) * 10)
  slow = Pen { ..small_pen, pipe_length: 400, sink_speed: 5 }
  replayed = alone(rising, slow, Clip { ..small_clip, pulse_seconds: 30, pause_seconds: 30 })
  expect replayed.falls[0].drift == [0, 200, 400, 600, 1000]
  expect replayed.falls[1].drift == [0, 400, 800, 1200, 1800]
}

test "a pulse is unknown if, and only if, any of it is in the water during a gap" (
  pen: Pen,
  clip: Clip,
) {
  // The readings say nothing from 10:00 to 10:20.
  gapped = water(minute => if minute == 610 { none } else { 0 })
  near_gap = Clip { ..clip, minute: 590 + clip.minute % 31, pulses: 12 }
  for index, outcome in alone(gapped, pen, near_gap).pulse_outcomes() {
    lands = near_gap.pulse_start(index) + pen.pipe_seconds()
    is_gone = lands + clip.pulse_seconds + pen.sink_seconds(pen.net_depth * 100)
    meets_gap = lands < ten_o_clock + 1200 and is_gone > ten_o_clock
    expect outcome.unknown == if meets_gap { clip.rate * clip.pulse_seconds * gram } else { 0 }
  }
}

// Finds each second's feed by how far it has traveled since it left the blower.
fn plain_ledger(replayed: Forecast, time: Int) -> Ledger {
  (clip, pen) = (replayed.clip, replayed.pen)
  var account = Ledger {}, left_at = clip.minute * 60
  for pulse in replayed.falls {
    for _ in 0..clip.pulse_seconds {
      left_at += 1
      if left_at > time { return account }
      for portion in pulse.portions {
        if (time - left_at) * pen.pipe_speed < pen.pipe_length {
          account.in_pipe += portion.amount
        } else if (time - left_at - pen.pipe_seconds()) * pen.sink_speed < portion.depth {
          account.sinking += portion.amount
        } else {
          account.settle(portion.fate, portion.amount)
        }
      }
    }

    left_at += clip.pause_seconds
  }

  account
}

test "the account agrees with following each second's feed" (pen: Pen, clip: Clip, speed: Speed) {
  replayed = alone(water(_ => speed), pen, Clip { ..clip, pulses: 3 })
  time = clip.start() + Sim.below(replayed.settled_at() - clip.start() + 1)
  expect replayed.ledger_at(time) == plain_ledger(replayed, time)
}

test "a pulse's pause is the time since its pen's last pulse, in whichever clip" (seed: Int) {
  var rng = random.new(seed), last_ends = [-60, -60]
  for it in of_plan(water(_ => 0), crowded_plan(edit rng)) {
    clip = it.clip
    for index, outcome in it.pulse_outcomes() {
      start = clip.minute * 60 + index * (clip.pulse_seconds + clip.pause_seconds)
      pause = min(start - last_ends[clip.pen], 60)
      last_ends[clip.pen] = start + clip.pulse_seconds

      // Each second's room is rounded down, to a milligram at each of ten spots.
      room = 100 * gram * (clip.pulse_seconds + pause)
      expected = min(clip.rate * gram * clip.pulse_seconds, room)
      expect 0 <= expected - outcome.eaten < 10 * clip.pulse_seconds
    }
  }
}

test "the day's account is the same however its pulses are divided into clips" (
  pen: Pen,
  rate: Rate,
  seed: Int,
) {
  var rng = random.new(seed)
  tide = water(_ => if rng.chance(0.1) { none } else { rng.between(-300, 300) })
  (period, seconds) = (60 * rng.between(1, 3), rng.between(2, 55))
  meal = Clip {
    ..small_clip,
    rate,
    pulses: 6,
    pulse_seconds: seconds,
    pause_seconds: period - seconds,
  }

  var whole = Plan(Pen { ..pen, pipe_length: 10 }), divided = Plan(whole.pens[0]), sent = 0
  whole.put(meal)
  while sent < meal.pulses {
    pulses = rng.between(1, meal.pulses - sent)
    divided.put(Clip { ..meal, id: sent, minute: meal.minute + sent * period / 60, pulses })
    sent += pulses
  }

  (as_one, as_many) = (of_plan(tide, whole), of_plan(tide, divided))
  time = ten_o_clock + rng.below(1200)
  expect day_outcome(as_many) == day_outcome(as_one)
  expect day_ledger(as_many, time) == day_ledger(as_one, time)
}

test "with a shift, a clip fares as it would with none if it started that much earlier" (
  pen: Pen,
  clip: Clip,
  shift: Shift,
  seed: Int,
) {
  var rng = random.new(seed)
  tide = water(_ => if rng.chance(0.1) { none } else { rng.between(-300, 300) })
  shifted = alone(tide.with_shift(shift), pen, clip)
  if Minute.of(clip.minute - shift) is some(minute) {
    expect shifted.falls == alone(tide, pen, Clip { ..clip, minute }).falls
  } else {
    // It would have started on another day, so only pulses that land after 00:00 can be known.
    for index, it in shifted.falls {
      lands = clip.pulse_start(index) + pen.pipe_seconds() - shift * 60
      expect 0 <= lands < day.seconds_in_day or not it.is_known()
    }
  }
}

test "pellets that are still sinking at midnight meet the water that was shifted past it" {
  deep = Pen { ..small_pen, net_depth: 40 }
  late = Clip { ..small_clip, minute: 1438 }
  expect alone(water(_ => 0), deep, late).outcome().unknown == 8000 * gram
  expect alone(water(_ => 0).with_shift(50), deep, late).outcome().in_units(gram)
    == Ledger { eaten: 6000, uneaten: 2000 }
}
