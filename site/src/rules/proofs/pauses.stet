// The same pulses fare alike, however they're divided into clips.
part of forecast

// If two plans send a pen pulses at the same seconds, a pulse that's in both is eaten and lost
// alike, whichever clip it's in, and whatever the other pens get.
pub proof fn only_the_pulses_matter(
  currents: Currents,
  one: Plan,
  other: Plan,
  a: Forecast,
  b: Forecast,
  i: Size,
  j: Size,
) {
  require of_plan(currents, one).has(a) and of_plan(currents, other).has(b)
  require a.clip.pen == b.clip.pen and a.pen == b.pen
  require every second: Int {
    ends_a_pulse(one, a.clip.pen, second) == ends_a_pulse(other, b.clip.pen, second)
  }

  require i < a.clip.pulses and j < b.clip.pulses and a.clip.pulse_start(i) == b.clip.pulse_start(j)
  require a.clip.pulse_seconds == b.clip.pulse_seconds and a.clip.rate == b.clip.rate
  claim a.falls[i] == b.falls[j]

  the_pause_is_since_the_last_pulse(one, a.clip, i)
  the_pause_is_since_the_last_pulse(other, b.clip, j)
  prove a.first_pause == pause_before(one.clips, a.clip)
    and b.first_pause == pause_before(other.clips, b.clip)
  prove pulse_of(a.clip, a.first_pause, i) == pulse_of(b.clip, b.first_pause, j)
}

spec fn pulse_end(clip: Clip, index: Int) -> Int { clip.pulse_start(index) + clip.pulse_seconds }

spec fn ends_a_pulse(plan: Plan, pen: Int, second: Int) -> Bool {
  any clip in plan.clips {
    clip.pen == pen and any index in 0..clip.pulses { pulse_end(clip, index) == second }
  }
}

// Up to a minute, a pulse's pause is the time since the pen's last pulse ended.
proof fn the_pause_is_since_the_last_pulse(plan: Plan, clip: Clip, index: Size) {
  require plan.clips.has(clip) and index < clip.pulses

  spec start = clip.pulse_start(index)
  spec pause = pulse_of(clip, pause_before(plan.clips, clip), index).pause
  claim pause == 60 or ends_a_pulse(plan, clip.pen, start - pause)
  claim every second: Int {
    if start - pause < second <= start { not ends_a_pulse(plan, clip.pen, second) }
  }

  if index > 0 {
    a_pulse_ends(plan, clip, index - 1)
  } else {
    prove every other in plan.clips {
      if pause_between(other, clip) < 60 {
        ends_a_pulse(plan, clip.pen, start - pause_between(other, clip))
      }
    }
  }

  prove every other in plan.clips {
    every at in 0..other.pulses {
      other.pen != clip.pen or not (start - pause < pulse_end(other, at) <= start)
    }
  } by {
    no_pulse_ends_in_a_pause(plan, clip, index, other, at)
  }
}

proof fn a_pulse_ends(plan: Plan, clip: Clip, index: Size) {
  require plan.clips.has(clip) and index < clip.pulses
  claim ends_a_pulse(plan, clip.pen, pulse_end(clip, index))
}

proof fn no_pulse_ends_in_a_pause(plan: Plan, clip: Clip, index: Size, other: Clip, at: Size) {
  require plan.clips.has(clip)
    and index < clip.pulses
    and plan.clips.has(other)
    and at < other.pulses

  spec start = clip.pulse_start(index)
  spec pause = pulse_of(clip, pause_before(plan.clips, clip), index).pause
  claim other.pen != clip.pen or not (start - pause < pulse_end(other, at) <= start)

  prove other.start() < pulse_end(other, at) <= other.end()
  prove clip.start() <= start < clip.end()
  prove other == clip or other.end() <= clip.start() or clip.end() <= other.start()
}
