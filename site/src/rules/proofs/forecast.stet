// The steps from a clip's rest to each pulse's pause.
part of forecast

// Up to a minute, a pulse's pause is the time since the pen's last pulse ended.
proof fn the_pause_is_since_the_last_pulse(plan: Plan, clip: Clip, index: Size) {
  require plan.clips.has(clip) and index < clip.pulses

  spec start = clip.pulse_start(index)
  spec pause = pulse_of(clip, rest_before(plan.clips, clip), index).rest
  claim pause == 60 or ends_a_pulse(plan, clip.pen, start - pause)
  claim every second: Int {
    if start - pause < second <= start { not ends_a_pulse(plan, clip.pen, second) }
  }

  if index > 0 {
    a_pulse_ends(plan, clip, index - 1)
  } else {
    prove every other in plan.clips {
      if rest_between(other, clip) < 60 {
        ends_a_pulse(plan, clip.pen, start - rest_between(other, clip))
      }
    }
  }

  prove every other in plan.clips {
    every at in 0..other.pulses {
      other.pen != clip.pen or not (start - pause < pulse_end(other, at) <= start)
    }
  } by {
    no_pulse_ends_in_a_pause(plan, clip, index, other, at)
  }
}

proof fn a_pulse_ends(plan: Plan, clip: Clip, index: Size) {
  require plan.clips.has(clip) and index < clip.pulses
  claim ends_a_pulse(plan, clip.pen, pulse_end(clip, index))
}

proof fn no_pulse_ends_in_a_pause(plan: Plan, clip: Clip, index: Size, other: Clip, at: Size) {
  require plan.clips.has(clip)
    and index < clip.pulses
    and plan.clips.has(other)
    and at < other.pulses

  spec start = clip.pulse_start(index)
  spec pause = pulse_of(clip, rest_before(plan.clips, clip), index).rest
  claim other.pen != clip.pen or not (start - pause < pulse_end(other, at) <= start)

  prove other.start() < pulse_end(other, at) <= other.end()
  prove clip.start() <= start < clip.end()
  prove other == clip or other.end() <= clip.start() or clip.end() <= other.start()
}
