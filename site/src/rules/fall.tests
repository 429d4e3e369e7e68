import ./currents { Reading }
import ./fixtures { small_pen }

// The amounts that were eaten, drifted, uneaten and unknown.
fn fates(fall: Fall) -> List<Int> {
  Fate.all.map(fate => fall.portions.filter(it => it.fate == fate).sum(it => it.amount))
}

fn steady(millimeters_a_meter: Int, room: Size = 1000) -> Fall {
  Fall(small_pen, 1000, room, List.filled_by(5, meter => meter * millimeters_a_meter))
}

test "in still water, only what the fish miss is lost" {
  expect fates(steady(0)) == [750, 0, 250, 0]
}

test "a current carries the downstream spots out, whichever way it runs" {
  // At 2 m down, the drift is 8 m and three spots are out. At 3 m down it's 12 m, so four more are
  // out with half eaten. The last three stay in until they're below the fish.
  expect fates(steady(each(4000, -4000))) == [4 * 50 + 3 * 75, 3 * 100 + 4 * 50, 3 * 25, 0]
}

test "a pellet is lost at the depth where it meets the net" {
  // The last spot has 5.5 m to go, at 4 m for each meter that it sinks.
  expect steady(4000).portions.last()?.depth == 137
}

test "feed that has left the pen doesn't come back with a deeper current" {
  expect fates(Fall(small_pen, 1000, 1000, [0, 20_000, 0, 0, 0])) == [0, 1000, 0, 0]
}

test "the fish eat no more than they have room for" {
  expect fates(steady(0, room: 600)) == [600, 0, 400, 0]
}

test "without readings, nothing counts as eaten" {
  expect fates(Fall.unknown(small_pen, 1003)) == [0, 0, 0, 1003]
}

test "drift adds up the current at each depth, for as long as a pellet is there" {
  readings = [0, 10].map(minute => Reading { minute, speeds: [300, -300] })
  currents = Currents([50, 350], readings)
  slow_pellets = Pen { ..small_pen, sink_speed: 5 }
  expect drift_from(currents, slow_pellets, 0) == [0, 6000, 8000, 6000, 0]
  expect drift_from(currents, slow_pellets, 9 * 60) is none
}
