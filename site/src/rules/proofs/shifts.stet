// A shift moves the water, and nothing else.
part of forecast

// With a shift, a clip's feed is eaten and lost just as it would be with none, if the clip started
// that many minutes earlier.
pub proof fn a_shift_is_an_earlier_start(
  written: Currents,
  shift: Shift,
  shown: Forecast,
  earlier: Forecast,
) {
  require written.shift == 0 and earlier.follows(written)
  require shown.follows(written.with_shift(shift))
  require shown.pen == earlier.pen and shown.first_pause == earlier.first_pause
  require earlier.clip == Clip { ..shown.clip, minute: earlier.clip.minute }
  require earlier.clip.minute == shown.clip.minute - shift
  claim shown.falls == earlier.falls
  claim shown.outcome().eaten == earlier.outcome().eaten
  claim shown.outcome().written_off() == earlier.outcome().written_off()

  prove every index in 0..shown.clip.pulses { shown.falls[index] == earlier.falls[index] } by {
    a_pulse_falls_alike(
      written,
      shift,
      shown.pen,
      pulse_of(shown.clip, shown.first_pause, index),
      pulse_of(earlier.clip, earlier.first_pause, index),
    )
  }
}

// The limits on seconds, here and below, are past any clip's end, and only rule out overflow.
proof fn a_pulse_falls_alike(
  written: Currents,
  shift: Shift,
  pen: Pen,
  pulse: Pulse,
  earlier: Pulse,
) {
  spec shifted = written.with_shift(shift)

  require written.shift == 0 and 0 <= pulse.start <= 200_000 and 0 <= earlier.start
  require earlier == Pulse { ..pulse, start: earlier.start }
    and earlier.start == pulse.start - shift * 60
  require pulse_fall(shifted, pen, pulse) returns _ and pulse_fall(written, pen, earlier) returns _

  claim pulse_fall(shifted, pen, pulse) == pulse_fall(written, pen, earlier)

  spec wet = wet_period(pen, pulse.start, pulse.start + pulse.seconds)
  spec wet_earlier = wet_period(pen, earlier.start, earlier.start + earlier.seconds)

  // A shift is whole minutes, so the two are wet for the same written minutes.
  prove wet_earlier.from == wet.from - shift and wet_earlier.to == wet.to - shift
  prove shifted.covers(wet) == written.covers(wet_earlier)
  if shifted.covers(wet) {
    spec landed = pulse.start + pulse.seconds / 2 + pen.pipe_seconds()
    spec landed_earlier = earlier.start + earlier.seconds / 2 + pen.pipe_seconds()
    if fall.drift_from(shifted, pen, landed) is some(one)
        and fall.drift_from(written, pen, landed_earlier) is some(other) {
      a_pellet_drifts_alike(written, shift, pen, landed, landed_earlier, one, other)
    }
  }
}

proof fn a_pellet_drifts_alike(
  written: Currents,
  shift: Shift,
  pen: Pen,
  landed: Int,
  earlier: Int,
  one: [Int],
  other: [Int],
) {
  spec shifted = written.with_shift(shift)

  require written.shift == 0
    and 0 <= landed <= 300_000
    and 0 <= earlier
    and earlier == landed - shift * 60
  require fall.is_drift(shifted, pen, landed, one) and fall.is_drift(written, pen, earlier, other)

  claim one == other

  prove every meter in 0..pen.net_depth {
    fall.speed_met(shifted, pen, landed, meter) == fall.speed_met(written, pen, earlier, meter)
  }

  prove every meter in 0..=pen.net_depth { one[meter] == other[meter] }
}
