// Reads what the operator types, and gives the limits if it's refused.
import ./rules/clip { PauseSeconds, PulseCount, PulseSeconds, Rate }
import ./rules/day { Minute }
import ./rules/pen {
  Appetite, CatchRate, MealCount, Meters, Name, PipeLength, PipeSpeed, Ration, RestMinutes,
  SinkSpeed, Spread, Width,
}

pub data Mistake { reason: Text }

// The page writes a thousand as 1,000, so that's read too. Any other comma may be a decimal mark.
fn read_number(text: Str) -> Int? {
  number = try text.replace(",", "").to_int()
  if text.has(',') and text != number.with_commas() { return none }
  number
}

fn whole_number(text: Str, what: Str, least: Int, most: Int, unit: Str = "") -> Int {
  if read_number(text.trim()) is some(number) and least <= number <= most { return number }
  fail Mistake { reason: "The {what} has to be a whole number from {least} to {most}{unit}." }
}

pub fn start(text: Str) -> Minute {
  day.parse_minute(text.trim())
    else fail Mistake { reason: "Write the start as a time, such as 06:30." }
}

pub fn rate(text: Str) -> Rate { whole_number(text, "rate", 10, 1000, unit: " g/s") }

pub fn pulse(text: Str) -> PulseSeconds { whole_number(text, "pulse", 2, 60, unit: " seconds") }

pub fn pause(text: Str) -> PauseSeconds { whole_number(text, "pause", 0, 180, unit: " seconds") }

pub fn repeat(text: Str) -> PulseCount { whole_number(text, "repeat", 1, 120, unit: " pulses") }

pub fn meals(text: Str) -> MealCount { whole_number(text, "number of meals", 1, 12) }

pub fn rest(text: Str) -> RestMinutes { whole_number(text, "rest", 0, 720, unit: " minutes") }

pub fn name(text: Str) -> Name {
  Name.of(text) else fail Mistake { reason: "The name has to have 1 to 24 characters." }
}

pub fn width(text: Str) -> Width { whole_number(text, "width", 5, 100, unit: " m") }

// The fish need at least a meter to feed in, so none of these can be at both ends of `Meters`.
pub fn net_depth(text: Str) -> Meters { whole_number(text, "net's depth", 1, 50, unit: " m") }

pub fn feeding_top(text: Str) -> Meters {
  whole_number(text, "depth that the fish feed from", 0, 49, unit: " m")
}

pub fn feeding_bottom(text: Str) -> Meters {
  whole_number(text, "depth that the fish feed down to", 1, 50, unit: " m")
}

pub fn pipe_length(text: Str) -> PipeLength {
  whole_number(text, "pipe length", 10, 2000, unit: " m")
}

pub fn pipe_speed(text: Str) -> PipeSpeed { whole_number(text, "pipe speed", 2, 40, unit: " m/s") }

pub fn spread(text: Str) -> Spread { whole_number(text, "spread", 0, 90, unit: "%") }

pub fn sinking(text: Str) -> SinkSpeed { whole_number(text, "sinking speed", 3, 30, unit: " cm/s") }

pub fn catch_rate(text: Str) -> CatchRate { whole_number(text, "catch", 1, 100, unit: "%") }

pub fn appetite(text: Str) -> Appetite { whole_number(text, "appetite", 1, 5000, unit: " g/s") }

pub fn ration(text: Str) -> Ration { whole_number(text, "ration", 1, 50_000, unit: " kg") }

expect rate(" 405 ") == 405
expect rate(each("", "9", "1001", "40.5", "fast")) fails Mistake { .. }
expect ration(each("12500", "12,500")) == 12_500
expect ration(each("12,5", "12,50", "0,500", "500,")) fails Mistake { .. }
