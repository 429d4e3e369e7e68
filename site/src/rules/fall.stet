// What becomes of one second's worth of feed, from when it lands on the water.
//
// Amounts are whole milligrams, so that they can be split finely and still add up exactly.
// Distances across the pen are millimeters from its middle, along the current.
import ./currents { Currents }
import ./pen { Pen }

// The feed lands in equal shares at this many spots across the spreader's reach.
pub const spot_count = 10

// Feed has drifted if it left by the side while the fish could still have caught it, and is uneaten
// if it sank past them all. It's unknown if there are no readings to follow it by.
pub type Fate = eaten | drifted | uneaten | unknown

// Feed that lands at `spot`, and meets its fate `depth` centimeters down.
pub data Portion { amount: Int, spot: Int, depth: Int, fate: Fate }

// `drift` has how far the current has carried a pellet by each whole meter of depth.
pub type Fall {
  pub readonly amount: Int,
  pub readonly portions: List<Portion>,
  pub readonly drift: List<Int>,
}
  claim @portions.sum(portion => portion.amount) == @amount
  claim every portion in @portions { portion.amount >= 0 and portion.depth >= 0 }

// The drift of a pellet that lands at this second, or none if it meets unknown water.
pub fn drift_from(currents: Currents, pen: Pen, landed: Int) -> List<Int>? {
  claim if result is some(found) { found.first() == 0 }
  claim if result is some(found) { is_drift(currents, pen, landed, found) }

  var drift: List<Int> = [0]
  for meter in 0..pen.net_depth {
    speed = try speed_met(currents, pen, landed, meter)
    drift.push(drift[meter] + speed * 100 / pen.sink_speed)
  }

  drift
}

// Through each meter, a pellet moves with the water that it meets halfway down.
pub spec fn is_drift(currents: Currents, pen: Pen, landed: Int, drift: [Int]) -> Bool {
  drift.size == pen.net_depth + 1 and drift[0] == 0 and every meter in 0..pen.net_depth {
    speed_met(currents, pen, landed, meter) is some(speed)
      and drift[meter + 1] == drift[meter] + speed * 100 / pen.sink_speed
  }
}

pub fn speed_met(currents: Currents, pen: Pen, landed: Int, meter: Int) -> Int? {
  depth = meter * 100 + 50
  currents.speed_at((landed + pen.sink_seconds(depth)) / 60, depth)
}

// The fish can't swallow more of the amount than `room`.
pub fn Fall.new(pen: Pen, amount: Size, room: Size, take drift: List<Int>) -> Fall {
  proved require drift.first() == 0
  claim result.amount == amount and result.ends_in(pen)

  var portions = List<Portion>()
  for index in 0..spot_count {
    portions.append(
      follow(pen, drift, spot_at(pen, index), share(amount, index), room / spot_count)
    )
  }

  Fall { amount, portions, drift }
}

// Without readings, none of the feed is credited to the fish.
pub fn Fall.unknown(pen: Pen, amount: Size) -> Fall {
  claim result.amount == amount and result.ends_in(pen)

  var portions = List<Portion>()
  for index in 0..spot_count {
    spot = spot_at(pen, index)
    portions.push(Portion {
      amount: share(amount, index),
      spot,
      depth: pen.net_depth * 100,
      fate: :unknown,
    })
  }

  Fall { amount, portions, drift: List.filled(pen.net_depth + 1, 0) }
}

// All of the feed has met its fate by the bottom of the net.
pub spec fn Fall.ends_in(self, pen: Pen) -> Bool {
  every portion in @portions { portion.depth <= pen.net_depth * 100 }
}

pub fn Fall.is_known(self) -> Bool { @portions.all(portion => portion.fate != :unknown) }

pub fn Fall.eaten(self) -> Int {
  claim result == eaten_among(@portions)

  @portions.sum(it => if it.fate == :eaten { it.amount } else { 0 })
}

pub spec fn eaten_among(portions: [Portion]) -> Int {
  portions.sum(it => if it.fate == :eaten { it.amount } else { 0 })
}

fn share(amount: Size, index: Int) -> Int {
  amount * (index + 1) / spot_count - amount * index / spot_count
}

pub fn spot_spacing(pen: Pen) -> Int { 2 * pen.radius() * pen.spread / 100 / spot_count }

fn spot_at(pen: Pen, index: Int) -> Int {
  claim if 0 <= index < spot_count { result.abs() <= pen.radius() }

  spot_spacing(pen) * (2 * index + 1 - spot_count) / 2
}

// Follows the feed from one spot, a meter at a time, until it's eaten or through the net.
fn follow(pen: Pen, drift: [Int], spot: Int, amount: Size, room: Size) -> List<Portion> {
  proved require drift.first() == 0 and spot.abs() <= pen.radius()
  claim result.sum(portion => portion.amount) == amount
  claim every portion in result {
    portion.amount >= 0 and 0 <= portion.depth <= pen.net_depth * 100
  }

  var portions = List<Portion>(), eaten = 0
  for meter in 0..pen.net_depth {
    left = amount - eaten
    if crossing(pen, spot + drift[meter], spot + drift[meter + 1]) is some(centimeters) {
      fate = if meter < pen.feeding_bottom { Fate.drifted } else { Fate.uneaten }
      portions.push(Portion { amount: left, spot, depth: meter * 100 + centimeters, fate })
      return portions
    }

    bite = min(left * pen.catch_rate / 100, room - eaten)
    if pen.feeding_top <= meter < pen.feeding_bottom and bite > 0 {
      portions.push(Portion { amount: bite, spot, depth: meter * 100 + 50, fate: :eaten })
      eaten += bite
    }
  }

  portions.push(Portion {
    amount: amount - eaten,
    spot,
    depth: pen.net_depth * 100,
    fate: :uneaten,
  })

  portions
}

// If a pellet passes through the side of the net while it sinks a meter, this is how many
// centimeters of that meter it has sunk by then.
fn crossing(pen: Pen, from: Int, to: Int) -> Size? {
  claim (result is none) == (to.abs() <= pen.radius())
  claim if from.abs() <= pen.radius() and result is some(centimeters) { centimeters <= 100 }

  if to.abs() <= pen.radius() { return none }
  side = if to > 0 { pen.radius() } else { -pen.radius() }
  100 * (side - from) / (to - from)
}
