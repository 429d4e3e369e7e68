import ./clip { Clip }
import ./fixtures { alone, small_clip, small_pen, water }

test "a row is unknown if any of its feed is, even too little to show" {
  until_ten = water(minute => if minute <= 600 { 0 } else { none })
  pinches = Clip { ..small_clip, minute: 599, rate: 10, pulse_seconds: 2 }
  (source, shift, word) = each(
    (Source.measured, 0, "measured"),
    (Source.measured, 1, "measured +1 min"),
    (Source.sample, 0, "sample"),
    (Source.sample, 50, "sample"),
  )
  expect row(alone(until_ten, small_pen, pinches), source, shift, []).current == "unknown"
  expect row(alone(until_ten, small_pen, Clip { ..pinches, pulses: 1 }), source, shift, []).current
    == word
}
