import random
import ./currents { Reading, Speed }
import ./fixtures {
  alone, crowded_plan, is_by_the_rules, plan_with, slow_eaters, small_clip, small_pen, water,
}
import ./ledger { gram }
import ./pen { Meals }
import ./plan { Hours }

// The water is still between these minutes, and otherwise runs at 40 cm/s.
fn slack(from: Int, to: Int) -> Currents {
  water(minute => if from <= minute <= to { 0 } else { 400 })
}

fn starts(currents: Currents, others: [Clip] = []) -> List<Int> {
  suggest(currents, plan_with([small_clip] + others), small_clip).map(it => Int(it.clip.minute))
}

test "the nearest slack water comes first, and the rest are half an hour apart" {
  expect starts(slack(480, 570)) == [570, 540, 510]

  best = suggest(slack(630, 640), plan_with([small_clip]), small_clip)[0]
  expect (best.clip.minute, best.speed, best.outcome.lost()) == (630, 0, 2000 * gram)
}

test "nothing is suggested if no water within two hours is slacker" {
  expect starts(water(_ => 400)).is_empty()
  expect starts(slack(740, 800)).is_empty()
  expect starts(slack(590, 610)).is_empty()
}

test "faster water isn't offered as slacker, even if its layers cancel out" {
  layered = Currents([50, 150, 250], List.filled_by(145, i => {
    Reading { minute: i * 10, speeds: if i >= 63 { [500, -500, 500] } else { [400, 400, 400] } }
  }))

  expect alone(layered, small_pen, Clip { ..small_clip, minute: 640 }).outcome().drifted == 0
  expect starts(layered).all(start => start < 630)
}

test "a gap in the readings isn't mistaken for slack water" {
  expect starts(water(minute => if 630 <= minute <= 700 { none } else { 400 })).is_empty()
}

test "a clip in a gap is offered the nearest measured water" {
  expect starts(water(minute => if 590 <= minute <= 600 { none } else { 400 })) == [610, 575, 640]
}

test "a time when the blower is busy isn't suggested" {
  busy = Clip { ..small_clip, id: 2, minute: 620, pulses: 20 }
  expect starts(slack(630, 650), others: [busy]) == [640]
}

test "when clips want the same slack water, the one that loses more gets it" {
  large = Clip { ..small_clip, id: 2, minute: 610, rate: 800 }
  improved = improve(slack(630, 650), plan_with([small_clip, large]))
  expect (improved.clip(2)?.minute, improved.clip(1)?.minute) == (630, 635)
}

test "no suggestion touches the time around a missing reading" (speeds: List<Speed?>) {
  if speeds.is_empty() { return }
  for start in starts(water(minute => speeds[minute / 10 % speeds.size])) {
    for row in start / 10..=(start + 2).ceil_div(10) {
      expect speeds[row % speeds.size] is not none
    }
  }
}

test "a time that's exactly two hours away is within reach" {
  expect starts(slack(720, 730)) == [720]
  expect starts(water(minute => if 480 <= minute <= 490 { 0 } else { none }), others: [
    Clip { ..small_clip, id: 2, minute: 485 },
  ]) == [480]
}

test "a saving of exactly 1% is enough, and less isn't" {
  // At 20 cm/s one spot in ten drifts out before the fish's only meter, so they lose a tenth of
  // their catch.
  tide = water(minute => if minute >= 630 { 0 } else if minute <= 610 { 200 } else { none })
  (catch_rate, count) = each((10, 3), (9, 0))
  var plan = Plan(Pen { ..small_pen, feeding_top: 2, catch_rate })
  plan.put(small_clip)
  expect suggest(tide, plan, small_clip).size == count
}

test "a clip's current is averaged down to the deepest fish of its own pen" {
  sheared = Currents([0, 400], [590, 610].map(minute => Reading { minute, speeds: [0, 400] }))
  var plan = Plan(small_pen)
  plan.add_pen(Pen { ..small_pen, name: "Shallow", feeding_bottom: 2 })
  expect water_speed(sheared, plan, small_clip) == 150
  expect water_speed(sheared, plan, Clip { ..small_clip, pen: 1 }) == 100
}

test "a clip's current is unknown if any of its minutes is" {
  until_ten = water(minute => if minute <= 600 { 400 } else { none })
  expect water_speed(until_ten, Plan(small_pen), Clip { ..small_clip, minute: 598 }) == 400
  expect water_speed(until_ten, Plan(small_pen), Clip { ..small_clip, minute: 599 }) is none
}

test "Move all takes the best of a clip's suggestions" {
  expect improve(slack(480, 570), plan_with([small_clip])).clips
    == [Clip { ..small_clip, minute: 570 }]
}

test "Move all leaves an empty plan alone, and one that has no readings" {
  expect improve(slack(480, 570), plan_with([])) == plan_with([])
  expect improve(Currents([], []), plan_with([small_clip])) == plan_with([small_clip])
}

type FewClips = List<Clip> where it.size <= 6

// The claims would allow a search that finds nothing, or that panics.
test "if any unpinned clip has a better time, Move all saves feed" (
  pens: (Pen, Pen),
  clips: FewClips,
  seed: Int,
) {
  var rng = random.new(seed)
  tide = water(_ => if rng.chance(0.05) { none } else { rng.between(-400, 400) })
  var plan = Plan(pens.0)
  plan.add_pen(Pen { ..pens.1, name: plan.unused_name() })
  for id, clip in clips {
    short = Clip { ..clip, id, pen: id % 2, pulses: min(clip.pulses, 3) }
    plan.put(plan.place_near(short, clip.minute) else panic("the day has room"))
  }

  check_move_all(tide, plan)
}

test "among clips that follow one another, advice goes by what the whole day saves" (seed: Int) {
  var rng = random.new(seed)
  tide = water(_ => if rng.chance(0.05) { none } else { rng.between(-600, 600) })
  plan = crowded_plan(edit rng)
  clip = plan.clips[0]
  found = suggest(tide, plan, clip)
  expect found.is_empty() == not has_better_time(tide, plan, clip)
  for it in found {
    expect it.saving == day_gain(tide, plan, it.clip) and it.saving >= clip.grams() * gram / 100
  }

  check_move_all(tide, plan)
}

test "advice keeps to the hours, the rests and the pins, and misses nothing that they allow" (
  seed: Int,
) {
  var rng = random.new(seed)
  tide = water(_ => rng.between(-600, 600))
  var plan = crowded_plan(edit rng)
  plan.set_hours(Hours { opens: rng.between(540, 605), closes: rng.between(606, 700) })
  plan.replace_pen(0, Pen { ..slow_eaters, meals: Meals { rest_minutes: rng.below(40) } })
  for clip in copy plan.clips { plan.put(Clip { ..clip, is_pinned: rng.chance(0.3) }) }

  found = suggest(tide, plan, plan.clips[0])
  expect found.is_empty() == not has_better_time(tide, plan, plan.clips[0])
  expect found.all(it => is_by_the_rules(plan, it.clip))

  improved = improve(tide, plan)
  for i, clip in plan.clips {
    moved = improved.clips[i]
    expect moved == clip or (not clip.is_pinned and is_by_the_rules(improved, moved))
  }

  check_move_all(tide, plan)
}

// Makes the move, and replays the whole day.
fn day_gain(tide: Currents, plan: Plan, moved: Clip) -> Int {
  var after = plan
  after.put(moved)
  whole_day(tide, after).eaten - whole_day(tide, plan).eaten
}

fn check_move_all(tide: Currents, plan: Plan) {
  saving = whole_day(tide, plan).lost() - whole_day(tide, improve(tide, plan)).lost()
  expect if plan.clips.any(clip => not clip.is_pinned and has_better_time(tide, plan, clip)) {
    saving > 0
  } else {
    saving == 0
  }
}

fn has_better_time(tide: Currents, plan: Plan, clip: Clip) -> Bool {
  pen = plan.pens[clip.pen]
  too_fast = water_speed(tide, plan, clip)
    else known_speed(tide, pen, clip).map(speed => speed + 1)
    else Int.max_value()
  for minute in 0..1440 by 5 {
    moved = Clip { ..clip, minute }
    if (minute - clip.minute).abs() > 120 or not is_by_the_rules(plan, moved) { continue }
    speed = water_speed(tide, plan, moved) else continue
    if speed < too_fast and day_gain(tide, plan, moved) >= clip.grams() * gram / 100 { return true }
  }

  false
}

test "one missing reading at slack water doesn't send a clip into the tide" {
  holed = water(minute => if minute == 610 { none } else if 590 <= minute <= 630 { 0 } else { 400 })
  plan = plan_with([Clip { ..small_clip, minute: 595, pulses: 30 }])
  expect suggest(holed, plan, plan.clips[0]).map(it => it.speed) == []
  expect improve(holed, plan) == plan
}
