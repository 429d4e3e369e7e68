// Reads what the operator types, and gives the limits if it's refused.
import fields { Fields }
import json { Json }
import ./rules/clip { PauseSeconds, PulseCount, PulseSeconds, Rate }
import ./rules/currents { Interval, Shift }
import ./rules/day { Minute }
import ./rules/limits { limits_of }
import ./rules/pen {
  Appetite, Bottom, CatchRate, MealCount, Name, PipeLength, PipeSpeed, Ration, RestMinutes,
  SinkSpeed, Spread, Top, Width, longest_name,
}
import ./rules/plan { Hours }

pub data Mistake { reason: Text }

// The page writes a thousand as 1,000, so that's read too. Any other comma may be a decimal mark.
fn read_number(text: Str) -> Int? {
  number = try text.replace(",", "").to_int()
  if text.has(',') and text != number.with_commas() { return none }
  number
}

fn read_time(text: Str) -> Minute? { day.parse_minute(text.trim()) }

// Decoding tests the number against T's own limits, just as it does a saved one.
fn read_as<T: Json + Owned>(text: Str) -> T? {
  json.try_decode<T>("{try read_number(text.trim())}")
}

fn limits_text<T: Fields>() -> Text { "from {limits_of<T>.least} to {limits_of<T>.most}" }

// T is the type that the caller returns, so the limits are that type's.
fn whole_number<T: Fields + Json + Owned>(text: Str, what: Str, unit: Str = "") -> T {
  read_as<T>(text)
    else fail Mistake { reason: "The {what} has to be a whole number {limits_text<T>()}{unit}." }
}

fn minutes_or_blank<T: Fields + Json + Owned>(text: Str, what: Str) -> T? {
  if text.is_blank() { return none }
  if read_as<T>(text) is some(minutes) { return minutes }
  fail Mistake {
    reason: "The {what} has to be a whole number of minutes {limits_text<T>()}, or left blank.",
  }
}

// A clip's settings.

pub fn start(text: Str) -> Minute {
  read_time(text) else fail Mistake { reason: "Write the start as a time, such as 06:30." }
}

pub fn rate(text: Str) -> Rate { whole_number(text, "rate", unit: " g/s") }

pub fn pulse(text: Str) -> PulseSeconds { whole_number(text, "pulse", unit: " seconds") }

pub fn pause(text: Str) -> PauseSeconds { whole_number(text, "pause", unit: " seconds") }

pub fn repeat(text: Str) -> PulseCount { whole_number(text, "repeat", unit: " pulses") }

// The pen form, which also has a rate, a pulse and a pause.

pub fn meals(text: Str) -> MealCount { whole_number(text, "number of meals") }

pub fn rest(text: Str) -> RestMinutes { whole_number(text, "rest", unit: " minutes") }

pub fn name(text: Str) -> Name {
  Name.of(text) else fail Mistake { reason: "The name has to have 1 to {longest_name} characters." }
}

pub fn width(text: Str) -> Width { whole_number(text, "width", unit: " m") }

pub fn net_depth(text: Str) -> Bottom { whole_number(text, "net's depth", unit: " m") }

pub fn feeding_top(text: Str) -> Top {
  whole_number(text, "depth that the fish feed from", unit: " m")
}

pub fn feeding_bottom(text: Str) -> Bottom {
  whole_number(text, "depth that the fish feed down to", unit: " m")
}

pub fn pipe_length(text: Str) -> PipeLength { whole_number(text, "pipe length", unit: " m") }

pub fn pipe_speed(text: Str) -> PipeSpeed { whole_number(text, "pipe speed", unit: " m/s") }

pub fn spread(text: Str) -> Spread { whole_number(text, "spread", unit: "%") }

pub fn sinking(text: Str) -> SinkSpeed { whole_number(text, "sinking speed", unit: " cm/s") }

pub fn catch_rate(text: Str) -> CatchRate { whole_number(text, "catch", unit: "%") }

pub fn appetite(text: Str) -> Appetite { whole_number(text, "appetite", unit: " g/s") }

pub fn ration(text: Str) -> Ration { whole_number(text, "ration", unit: " kg") }

// The readings form.

pub fn interval(text: Str) -> Interval? { minutes_or_blank(text, "interval") }

pub fn shift(text: Str) -> Shift { minutes_or_blank<Shift>(text, "shift") else 0 }

// The hours form.

pub fn hours(opening: Str, closing: Str) -> Hours {
  (some(opens), some(closes)) = (read_time(opening), read_time(closing))
    else fail Mistake { reason: "Write each as a time from 00:00 to 24:00, such as 06:30." }
  if opens >= closes { fail Mistake { reason: "Opening has to be before closing." } }
  Hours { opens, closes }
}

expect rate(" 405 ") == 405
expect rate(each("", "9", "1001", "40.5", "fast")) fails Mistake { .. }
expect ration(each("12500", "12,500")) == 12_500
expect ration(each("12,5", "12,50", "0,500", "500,")) fails Mistake { .. }
expect interval(" ") is none and shift("") == 0 and shift(" -60 ") == -60
expect hours(" 6:00", "24:00 ") == Hours { opens: 360, closes: 1440 }
