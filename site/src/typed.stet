// Reads the numbers that the operator types, and says why if one is refused.
import ./rules/clip { PauseSeconds, PulseCount, PulseSeconds, Rate }
import ./rules/pen { MealCount, RestMinutes }

pub data Mistake { reason: Text }

fn whole_number(text: Str, what: Str, least: Int, most: Int, unit: Str = "") -> Int {
  if text.trim().to_int() is some(number) and least <= number <= most { return number }
  fail Mistake { reason: "The {what} has to be a whole number from {least} to {most}{unit}." }
}

pub fn rate(text: Str) -> Rate { whole_number(text, "rate", 10, 1000, unit: " g/s") }

pub fn pulse(text: Str) -> PulseSeconds { whole_number(text, "pulse", 2, 60, unit: " seconds") }

pub fn pause(text: Str) -> PauseSeconds { whole_number(text, "pause", 0, 180, unit: " seconds") }

pub fn repeat(text: Str) -> PulseCount { whole_number(text, "repeat", 1, 120, unit: " pulses") }

pub fn meals(text: Str) -> MealCount { whole_number(text, "number of meals", 1, 12) }

pub fn rest(text: Str) -> RestMinutes { whole_number(text, "rest", 0, 720, unit: " minutes") }

expect rate(" 405 ") == 405
expect rate(each("", "9", "1001", "40.5", "fast")) fails Mistake { .. }
