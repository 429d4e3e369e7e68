import ./clip { Clip }
import ./fixtures { alone, small_clip, small_pen, water }

test "a row is unknown if any of its feed is, even too little to show" {
  until_ten = water(minute => if minute <= 600 { 0 } else { none })
  pinches = Clip { ..small_clip, minute: 599, rate: 10, pulse_seconds: 2 }
  (source, word) = each((Source.measured, "measured"), (Source.sample, "sample"))
  expect row(alone(until_ten, small_pen, pinches), source, []).current == "unknown"
  expect row(alone(until_ten, small_pen, Clip { ..pinches, pulses: 1 }), source, []).current == word
}
