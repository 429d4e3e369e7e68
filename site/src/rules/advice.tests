import ./currents { Reading, Speed }
import ./fixtures { small_clip, small_pen, water }
import ./ledger { gram }

fn plan_with(clips: [Clip]) -> Plan {
  var plan = Plan(small_pen)
  for clip in clips { plan.put(clip) }
  plan
}

// The water is still between these minutes, and otherwise runs at 40 cm/s.
fn slack(from: Int, to: Int) -> Currents {
  water(minute => if from <= minute <= to { 0 } else { 400 })
}

fn starts(currents: Currents, others: [Clip] = []) -> List<Int> {
  suggest(currents, plan_with([small_clip] + others), small_clip).map(it => Int(it.clip.minute))
}

test "the nearest slack water comes first, and the rest are half an hour apart" {
  expect starts(slack(480, 570)) == [570, 540, 510]

  best = suggest(slack(630, 640), plan_with([small_clip]), small_clip)[0]
  expect (best.clip.minute, best.speed, best.outcome.lost()) == (630, 0, 2000 * gram)
}

test "nothing is suggested if no water within two hours is slacker" {
  expect starts(water(_ => 400)).is_empty()
  expect starts(slack(740, 800)).is_empty()
  expect starts(slack(590, 610)).is_empty()
}

test "faster water isn't offered as slacker, even if its layers cancel out" {
  layered = Currents([50, 150, 250], List.filled_by(145, i => {
    Reading { minute: i * 10, speeds: if i >= 63 { [500, -500, 500] } else { [400, 400, 400] } }
  }))

  expect Forecast(layered, small_pen, Clip { ..small_clip, minute: 640 }).outcome().drifted == 0
  expect starts(layered).all(start => start < 630)
}

test "a gap in the readings isn't mistaken for slack water" {
  expect starts(water(minute => if 630 <= minute <= 700 { none } else { 400 })).is_empty()
}

test "a clip in a gap is offered the nearest measured water" {
  expect starts(water(minute => if 590 <= minute <= 600 { none } else { 400 })) == [610, 575, 640]
}

test "a time when the blower is busy isn't suggested" {
  busy = Clip { ..small_clip, id: 2, minute: 620, pulses: 20 }
  expect starts(slack(630, 650), others: [busy]) == [640]
}

test "when clips want the same slack water, the one that loses more gets it" {
  large = Clip { ..small_clip, id: 2, minute: 610, rate: 800 }
  improved = improve(slack(630, 650), plan_with([small_clip, large]))
  expect (improved.clip(2)?.minute, improved.clip(1)?.minute) == (630, 635)
}

test "no suggestion touches the time around a missing reading" (speeds: List<Speed?>) {
  if speeds.is_empty() { return }
  for start in starts(water(minute => speeds[minute / 10 % speeds.size])) {
    for row in start / 10..=(start + 2).ceil_div(10) {
      expect speeds[row % speeds.size] is not none
    }
  }
}
