import ./fixtures { hours, keen_eaters }

// Its pulse ends 55 s into the minute, and its pipe is clear 5 s later.
fn one_pulse(id: Int, minute: Int) -> Clip {
  Clip { id, pen: 0, minute, pulses: 1, pulse_seconds: 55 }
}

test "a clip may start at opening and clear at closing, but not a second later" {
  var plan = Plan(keen_eaters)
  plan.set_hours(hours("08:00", "08:01"))
  expect is_allowed(plan, one_pulse(1, 480)) and notes(plan, one_pulse(1, 480)).is_empty()

  outside = each(one_pulse(1, 475), Clip { ..one_pulse(1, 480), pulse_seconds: 56 })
  expect not is_allowed(plan, outside) and notes(plan, outside) == [:outside_hours]
}

test "a rest runs from the end of the last pulse, and only the pen's own clips cut it" {
  var plan = Plan(keen_eaters)
  plan.add_pen(Pen { ..keen_eaters, name: "Twin" })
  first = Clip { ..one_pulse(1, 479), pulse_seconds: 60 }
  plan.put(first)
  expect is_allowed(plan, one_pulse(2, 660)) and notes(plan, one_pulse(2, 660)).is_empty()
  expect is_allowed(plan, Clip { ..one_pulse(2, 485), pen: 1 })

  plan.put(one_pulse(2, 659))
  expect notes(plan, one_pulse(2, 659)) == [:short_rest] and notes(plan, first).is_empty()
}
