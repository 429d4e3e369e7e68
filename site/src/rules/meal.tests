import random
import ./fixtures { alone, big_pulse, keen_eaters, meal_at, slow_eaters, water }
import ./pen { Meals }

test "a meal has the fewest pulses that give its share" {
  (speed, wanted, pulses, lost) = each(
    (0, 1, 1, 0),
    (0, 40 * kilogram, 10, 0),
    (0, 40 * kilogram + 1, 11, 0),
    (0, 480 * kilogram, 120, 0),
    (400, 40 * kilogram, 15, 18 * kilogram),
  )
  expect sized(water(_ => speed), keen_eaters, meal_at(8, 0), wanted)
    == Meal { clip: meal_at(8, 0, pulses: pulses), lost }
}

test "there's no meal where 120 pulses aren't enough" {
  expect sized(water(_ => 0), keen_eaters, meal_at(8, 0), 480 * kilogram + 1) is none
}

test "there's no meal whose last pellet could sink into unknown water, or that spans a gap" {
  // Thirteen pulses have reached the bottom by 10:09:45, and fourteen by 10:10:20.
  gapped = water(minute => if minute == 620 { none } else { 0 })
  expect sized(gapped, keen_eaters, meal_at(10, 0), 52 * kilogram)?.clip.pulses == 13
  expect sized(gapped, keen_eaters, meal_at(10, 0), 53 * kilogram) is none
}

test "a meal is sized by the same figures as the schedule shows" (pen: Pen, clip: Clip, seed: Int) {
  var rng = random.new(seed)
  tide = water(_ => rng.between(-300, 300))
  short = Clip { ..clip, minute: clip.minute / 2, pulses: min(clip.pulses, 6) }
  wanted = alone(tide, pen, short).outcome().eaten
  if wanted == 0 { return }
  found = sized(tide, pen, short, wanted) else panic("the clip itself would do")
  outcome = alone(tide, pen, found.clip).outcome()
  expect (outcome.eaten, outcome.lost()) == (wanted, found.lost)
  expect sized(tide, pen, short, wanted + 1).map(it => it.clip.pulses > short.pulses) else true
}

test "the remaining meals share what the pen's own clips leave of its ration" {
  var plan = Plan(Pen { ..slow_eaters, ration: 27, meals: Meals { count: 5 } })
  plan.add_pen(Pen { ..keen_eaters, ration: 40 })
  plan.put(big_pulse(600))
  plan.put(big_pulse(601))

  // They eat 11 kg of the first pulse, and only 6 kg of the second.
  expect share(water(_ => 0), plan, 0) == 3_333_334
  expect share(water(_ => none), plan, 0) == 9 * kilogram
  expect share(water(_ => 0), plan, 1) == 20 * kilogram
}

test "a pen with no meals or no ration left has no share" {
  (count, ration) = each((1, 80), (2, 40), (2, 39))
  var plan = Plan(Pen { ..keen_eaters, ration, meals: Meals { count } })
  plan.put(meal_at(8, 0))
  expect share(water(_ => 0), plan, 0) is none
}
