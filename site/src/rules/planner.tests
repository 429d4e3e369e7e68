import ./day { minute_text }
import ./fixtures { hours, keen_eaters, meal_at, water }
import ./pen { Meals, Pen }

fn still() -> Currents { water(_ => 0) }

fn farm(opens: Str, closes: Str, pen: Pen = keen_eaters, clips: [Clip] = []) -> Plan {
  var plan = Plan(pen)
  plan.set_hours(hours(opens, closes))
  for clip in clips { plan.put(clip) }
  plan
}

fn eating(ration: Int, meals: Int) -> Pen {
  Pen { ..keen_eaters, ration, meals: Meals { count: meals } }
}

// The planned day's clips, as in "10 at 08:00".
fn planned(currents: Currents, plan: Plan) -> Text {
  day = plan_day(currents, plan) else return "none can be placed"
  clips = day.clips.sorted_by(clip => clip.minute)
  clips.map(clip => "{clip.pulses} at {minute_text(clip.minute)}").join(", ")
}

test "meals keep the rest and the hours, and one that can't is left out" {
  (closes, ration, expected) = each(
    ("11:16", 80, "10 at 08:00, 10 at 11:10"),
    ("11:15", 80, "10 at 08:00"),
    ("11:17", 81, "11 at 08:00, 11 at 11:10"),
  )
  expect planned(still(), farm("08:00", closes, pen: eating(ration, 2))) == expected
}

test "a pinned clip is one of the meals, and the others are replaced" {
  (pulses, expected) = each((5, "5 at 08:00, 15 at 11:05"), (20, "20 at 08:00"))
  clips = [Clip { ..meal_at(8, 0, pulses: pulses), is_pinned: true }, meal_at(14, 0)]
  expect planned(still(), farm("08:00", "11:15", clips: clips)) == expected
}

test "pens take turns with the blower" {
  (closes, expected) = each(("08:16", "10 at 08:00, 10 at 08:10"), ("08:15", "10 at 08:00"))
  var plan = farm("08:00", closes, pen: eating(40, 1))
  plan.add_pen(Pen { ..eating(40, 1), name: "Twin" })
  expect planned(still(), plan) == expected
}

test "meals go only in known water" {
  (from, expected) = each((600, "10 at 10:00"), (360, "none can be placed"))
  brief = water(minute => if from <= minute <= from + 10 { 0 } else { none })
  expect planned(brief, farm("08:00", "20:00", clips: [meal_at(14, 0)])) == expected
}

test "a share that needs over 120 pulses isn't placed" {
  (meals, expected) = each((2, "none can be placed"), (3, "84 at 08:00, 84 at 11:50, 84 at 15:40"))
  plan = farm("08:00", "20:00", pen: eating(1000, meals), clips: [meal_at(14, 0)])
  expect planned(still(), plan) == expected
}

test "with no rest, a pen's meals are still a minute apart" {
  // Seven pulses of 18 s end just a minute before the next mark, and of 19 s they end later.
  (pulse_seconds, expected) = each((18, "7 at 08:00, 7 at 08:05"), (19, "7 at 08:00, 7 at 08:10"))
  meals = Meals { rest_minutes: 0, rate: 100, pulse_seconds, pause_seconds: 19 }
  plan = farm("08:00", "20:00", pen: Pen { ..keen_eaters, ration: 25, meals })
  expect planned(still(), plan) == expected
}
