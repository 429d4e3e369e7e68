import random { Rng }
import ./advice
import ./day { minute_text }
import ./fixtures { hours, is_by_the_rules, keen_eaters, meal_at, slow_eaters, water }
import ./ledger { Ledger, gram, kilogram }
import ./pen { Meals, Pen }
import ./plan { Hours }
import ./totals

fn still() -> Currents { water(_ => 0) }

fn farm(opens: Str, closes: Str, pen: Pen = keen_eaters, clips: [Clip] = []) -> Plan {
  var plan = Plan(pen)
  plan.set_hours(hours(opens, closes))
  for clip in clips { plan.put(clip) }
  plan
}

fn eating(ration: Int, meals: Int) -> Pen {
  Pen { ..keen_eaters, ration, meals: Meals { count: meals } }
}

// The planned day's clips, as in "10 at 08:00".
fn planned(currents: Currents, plan: Plan) -> Text {
  day = plan_day(currents, plan) else return "none can be placed"
  clips = day.clips.sorted_by(clip => clip.minute)
  clips.map(clip => "{clip.pulses} at {minute_text(clip.minute)}").join(", ")
}

test "meals keep the rest and the hours, and one that can't is left out" {
  (closes, ration, expected) = each(
    ("11:16", 80, "10 at 08:00, 10 at 11:10"),
    ("11:15", 80, "10 at 08:00"),
    ("11:17", 81, "11 at 08:00, 11 at 11:10"),
  )
  expect planned(still(), farm("08:00", closes, pen: eating(ration, 2))) == expected
}

test "a pinned clip is one of the meals, and the others are replaced" {
  (pulses, expected) = each((5, "5 at 08:00, 15 at 11:05"), (20, "20 at 08:00"))
  clips = [Clip { ..meal_at(8, 0, pulses: pulses), is_pinned: true }, meal_at(14, 0)]
  expect planned(still(), farm("08:00", "11:15", clips: clips)) == expected
}

test "pens take turns with the blower" {
  (closes, expected) = each(("08:16", "10 at 08:00, 10 at 08:10"), ("08:15", "10 at 08:00"))
  var plan = farm("08:00", closes, pen: eating(40, 1))
  plan.add_pen(Pen { ..eating(40, 1), name: "Twin" })
  expect planned(still(), plan) == expected
}

test "meals go only in known water" {
  (from, expected) = each((600, "10 at 10:00"), (360, "none can be placed"))
  brief = water(minute => if from <= minute <= from + 10 { 0 } else { none })
  expect planned(brief, farm("08:00", "20:00", clips: [meal_at(14, 0)])) == expected
}

test "a share that needs over 120 pulses isn't placed" {
  (meals, expected) = each((2, "none can be placed"), (3, "84 at 08:00, 84 at 11:50, 84 at 15:40"))
  plan = farm("08:00", "20:00", pen: eating(1000, meals), clips: [meal_at(14, 0)])
  expect planned(still(), plan) == expected
}

test "with no rest, a pen's meals are still a minute apart" {
  // Seven pulses of 18 s end just a minute before the next mark, and of 19 s they end later.
  (pulse_seconds, expected) = each((18, "7 at 08:00, 7 at 08:05"), (19, "7 at 08:00, 7 at 08:10"))
  meals = Meals { rest_minutes: 0, rate: 100, pulse_seconds, pause_seconds: 19 }
  plan = farm("08:00", "20:00", pen: Pen { ..keen_eaters, ration: 25, meals })
  expect planned(still(), plan) == expected
}

fn tide() -> Currents {
  water(minute => if 570 <= minute <= 580 { 0 } else { 400 })
}

test "a meal moves to the slack, but none is given up for it" {
  expect planned(tide(), farm("08:00", "11:19")) == "15 at 08:00, 15 at 11:10"
  expect planned(tide(), farm("08:00", "11:19", pen: eating(40, 1))) == "10 at 09:25"
}

test "a meal is added where a move has made room for it" {
  // Only 08:00 suits the second pen, whose pellets sink for so long that the readings run out.
  ebbing = water(minute => if minute > 500 { none } else if minute == 480 { 600 } else { 0 })
  var plan = farm("08:00", "20:00", pen: eating(8, 1))
  plan.add_pen(Pen { ..eating(1, 1), name: "Deep", width: 100, net_depth: 30, sink_speed: 3 })
  day = plan_day(ebbing, plan) else panic("there's room")
  expect day.clips.map(clip => (Int(clip.pen), Int(clip.minute))) == [(0, 490), (1, 480)]
}

// What follows is a slow model of README.md's rules for planning. It replays whole days, and shares
// nothing with the planner but the forecast.

fn outcome_for(currents: Currents, plan: Plan, is_counted: fn(Clip) -> Bool) -> Ledger {
  totals.day_outcome(forecast.of_plan(currents, plan).filter(it => is_counted(it.clip)))
}

// A pen's remaining meals, and the milligrams that they share.
data Need { meals: Int, feed: Int }

fn need_of(currents: Currents, pinned: Plan, pen: Size) -> Need {
  Need {
    meals: pinned.pens[pen].meals.count - pinned.clips.count(it => it.pen == pen),
    feed: pinned.pens[pen].ration * kilogram
      - outcome_for(currents, pinned, it => it.pen == pen).eaten,
  }
}

fn wants_more(day: Plan, pen: Size, need: Need) -> Bool {
  need.feed > 0 and day.clips.count(it => it.pen == pen and not it.is_pinned) < need.meals
}

// The day with a meal at this start, in place of any clip that has its id, if the start will do.
fn with_meal(currents: Currents, day: Plan, need: Need, id: Int, pen: Size, minute: Int) -> Plan? {
  Meals { rate, pulse_seconds, pause_seconds, .. } = day.pens[pen].meals
  for pulses in 1..=120 {
    clip = Clip { id, pen, minute, rate, pulses, pulse_seconds, pause_seconds }
    if not is_by_the_rules(day, clip, least_gap: 60) { return none }
    if advice.water_speed(currents, day, clip) is none { return none }
    var after = day
    after.put(clip)
    if outcome_for(currents, after, it => it == clip).eaten * need.meals >= need.feed {
      return after
    }
  }

  none
}

fn with_earliest_meal(currents: Currents, day: Plan, need: Need, pen: Size) -> Plan? {
  if not wants_more(day, pen, need) { return none }
  for minute in 0..1440 by 5 {
    if with_meal(currents, day, need, day.unused_id(), pen, minute) is some(after) { return after }
  }

  none
}

// Up to three pens with small meals, in a short day that has a few clips already.
fn small_farm(edit rng: Rng) -> Plan {
  pens = List.filled_by(rng.between(1, 3), number => Pen {
    ..slow_eaters,
    name: "Pen {number}",
    pipe_length: rng.between(10, 2000),
    ration: rng.between(1, 25),
    meals: Meals {
      count: rng.between(1, 4),
      rest_minutes: if rng.chance(0.4) { 0 } else { rng.below(25) },
      rate: rng.between(200, 600),
      pulse_seconds: rng.between(8, 30),
      pause_seconds: rng.below(150),
    },
  })

  var plan = Plan(pens[0])
  for pen in pens[1..] { plan.add_pen(pen) }
  plan.set_hours(Hours { opens: rng.between(590, 610), closes: rng.between(615, 670) })
  for id in 0..rng.below(5) {
    clip = Clip { id, pen: rng.below(pens.size), minute: 0, pulses: 1, is_pinned: rng.chance(0.6) }
    plan.put(plan.place_near(clip, rng.between(595, 630)) else panic("the day has room"))
  }

  plan
}

test "a planned day keeps every rule for planning, by the slow model" (seed: Int) {
  set_time_limit(120s)
  var rng = random.new(seed)
  currents = water(_ => if rng.chance(0.05) { none } else { rng.between(-700, 700) })
    .with_shift(if seed % 2 == 0 { 0 } else { rng.between(-720, 720) })
  plan = small_farm(edit rng)
  var pinned = plan
  for clip in plan.clips {
    if not clip.is_pinned { pinned.remove(clip.id) }
  }

  needs = List.filled_by(plan.pens.size, pen => need_of(currents, pinned, pen))
  var in_turn = pinned
  for _ in 0..4 {
    for pen, need in needs {
      in_turn = with_earliest_meal(currents, in_turn, need, pen) else continue
    }
  }

  is_wanted = needs.any(need => need.meals > 0 and need.feed > 0)
  expect (plan_day(currents, plan) is none) == (is_wanted and in_turn == pinned)
  day = plan_day(currents, plan) else return
  expect day.clips.filter(it => it.is_pinned) == pinned.clips
  expect day.clips.size >= in_turn.clips.size
  expect plan_day(currents, day) == day
  for pen, need in needs { expect with_earliest_meal(currents, day, need, pen) is none }

  whole = outcome_for(currents, day, _ => true)
  for clip in day.clips.filter(it => not it.is_pinned) {
    need = needs[clip.pen]
    expect need.feed > 0
      and day.clips.count(it => it.pen == clip.pen and not it.is_pinned) <= need.meals
    expect with_meal(currents, day, need, clip.id, clip.pen, clip.minute) == day

    // No other start saves any feed, whether that's counted as what's lost or as what's sent.
    for minute in 0..1440 by 5 {
      moved = with_meal(currents, day, need, clip.id, clip.pen, minute) else continue
      after = outcome_for(currents, moved, _ => true)
      expect after.lost() >= whole.lost() and after.total() >= whole.total()
    }
  }
}
