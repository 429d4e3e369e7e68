import ./clip { PauseSeconds }
import ./currents { Speed }
import ./fixtures { small_clip, small_pen, water }

const ten_o_clock = 36_000

test "feed goes along the pipe, sinks, and is eaten or lost" {
  still = Forecast(water(_ => 0), small_pen, small_clip)
  (after, expected) = each(
    (0, Ledger {}),
    (4, Ledger { in_pipe: 1600 }),
    (13, Ledger { in_pipe: 2800, sinking: 1200 }),
    (30, Ledger { sinking: 3000, eaten: 1000 }),
    (55, Ledger { sinking: 500, eaten: 3000, uneaten: 500 }),
    (61, Ledger { in_pipe: 400, eaten: 3000, uneaten: 1000 }),
    (120, Ledger { eaten: 6000, uneaten: 2000 }),
  )
  expect still.ledger_at(ten_o_clock + after).in_units(gram) == expected
  expect still.settled_at() == ten_o_clock + 120
}

test "a current takes its share" {
  outcome = Forecast(water(_ => 400), small_pen, small_clip).outcome()
  expect outcome.in_units(gram) == Ledger { eaten: 3400, drifted: 4000, uneaten: 600 }
}

fn second_pulse_eaten(pause_seconds: PauseSeconds) -> Int {
  slow_eaters = Pen { ..small_pen, appetite: 20 }
  still = Forecast(water(_ => 0), slow_eaters, Clip { ..small_clip, pause_seconds })
  still.pulse_ledger(1, still.settled_at()).eaten / gram
}

test "a pause of up to a minute lets the fish take more of the next pulse" {
  expect second_pulse_eaten(0) == 20 * 10
  expect second_pulse_eaten(30) == 20 * 40
  expect second_pulse_eaten(each(60, 180)) == 20 * 70
}

test "a pulse is unknown if any of it is still sinking when the readings stop" {
  until_ten = water(minute => if minute <= 600 { 0 } else { none })
  just_in_time = Clip { ..small_clip, minute: 598 }
  expect Forecast(until_ten, small_pen, just_in_time).outcome().unknown == 0

  late = Forecast(until_ten, small_pen, Clip { ..just_in_time, pause_seconds: 51 })
  expect late.outcome().in_units(gram) == Ledger { eaten: 3000, uneaten: 1000, unknown: 4000 }
}

test "in the end, all of any clip is eaten or lost" (pen: Pen, clip: Clip, speed: Speed) {
  outcome = Forecast(water(_ => speed), pen, clip).outcome()
  expect outcome.eaten + outcome.lost() == clip.grams() * gram
}
