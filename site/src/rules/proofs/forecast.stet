// The steps from a clip's first pause to each pulse's, and from a shift to each pulse's fall.
part of forecast

// Up to a minute, a pulse's pause is the time since the pen's last pulse ended.
proof fn the_pause_is_since_the_last_pulse(plan: Plan, clip: Clip, index: Size) {
  require plan.clips.has(clip) and index < clip.pulses

  spec start = clip.pulse_start(index)
  spec pause = pulse_of(clip, pause_before(plan.clips, clip), index).pause
  claim pause == 60 or ends_a_pulse(plan, clip.pen, start - pause)
  claim every second: Int {
    if start - pause < second <= start { not ends_a_pulse(plan, clip.pen, second) }
  }

  if index > 0 {
    a_pulse_ends(plan, clip, index - 1)
  } else {
    prove every other in plan.clips {
      if pause_between(other, clip) < 60 {
        ends_a_pulse(plan, clip.pen, start - pause_between(other, clip))
      }
    }
  }

  prove every other in plan.clips {
    every at in 0..other.pulses {
      other.pen != clip.pen or not (start - pause < pulse_end(other, at) <= start)
    }
  } by {
    no_pulse_ends_in_a_pause(plan, clip, index, other, at)
  }
}

proof fn a_pulse_ends(plan: Plan, clip: Clip, index: Size) {
  require plan.clips.has(clip) and index < clip.pulses
  claim ends_a_pulse(plan, clip.pen, pulse_end(clip, index))
}

proof fn no_pulse_ends_in_a_pause(plan: Plan, clip: Clip, index: Size, other: Clip, at: Size) {
  require plan.clips.has(clip)
    and index < clip.pulses
    and plan.clips.has(other)
    and at < other.pulses

  spec start = clip.pulse_start(index)
  spec pause = pulse_of(clip, pause_before(plan.clips, clip), index).pause
  claim other.pen != clip.pen or not (start - pause < pulse_end(other, at) <= start)

  prove other.start() < pulse_end(other, at) <= other.end()
  prove clip.start() <= start < clip.end()
  prove other == clip or other.end() <= clip.start() or clip.end() <= other.start()
}

// The limits on seconds, here and below, are past any clip's end, and only rule out overflow.
proof fn a_pulse_falls_alike(
  written: Currents,
  shift: Shift,
  pen: Pen,
  pulse: Pulse,
  earlier: Pulse,
) {
  spec shifted = written.with_shift(shift)

  require written.shift == 0 and 0 <= pulse.start <= 200_000 and 0 <= earlier.start
  require earlier == Pulse { ..pulse, start: earlier.start }
    and earlier.start == pulse.start - shift * 60
  require pulse_fall(shifted, pen, pulse) returns _ and pulse_fall(written, pen, earlier) returns _

  claim pulse_fall(shifted, pen, pulse) == pulse_fall(written, pen, earlier)

  spec wet = wet_period(pen, pulse.start, pulse.start + pulse.seconds)
  spec wet_earlier = wet_period(pen, earlier.start, earlier.start + earlier.seconds)

  // A shift is whole minutes, so the two are wet for the same written minutes.
  prove wet_earlier.from == wet.from - shift and wet_earlier.to == wet.to - shift
  prove shifted.covers(wet) == written.covers(wet_earlier)
  if shifted.covers(wet) {
    spec landed = pulse.start + pulse.seconds / 2 + pen.pipe_seconds()
    spec landed_earlier = earlier.start + earlier.seconds / 2 + pen.pipe_seconds()
    if fall.drift_from(shifted, pen, landed) is some(one)
        and fall.drift_from(written, pen, landed_earlier) is some(other) {
      a_pellet_drifts_alike(written, shift, pen, landed, landed_earlier, one, other)
    }
  }
}

proof fn a_pellet_drifts_alike(
  written: Currents,
  shift: Shift,
  pen: Pen,
  landed: Int,
  earlier: Int,
  one: [Int],
  other: [Int],
) {
  spec shifted = written.with_shift(shift)

  require written.shift == 0
    and 0 <= landed <= 300_000
    and 0 <= earlier
    and earlier == landed - shift * 60
  require fall.is_drift(shifted, pen, landed, one) and fall.is_drift(written, pen, earlier, other)

  claim one == other

  prove every meter in 0..pen.net_depth {
    fall.speed_met(shifted, pen, landed, meter) == fall.speed_met(written, pen, earlier, meter)
  }

  prove every meter in 0..=pen.net_depth { one[meter] == other[meter] }
}
