// Times of day, which are counted from midnight.

pub const minutes_in_day = 24 * 60
pub const seconds_in_day = minutes_in_day * 60

// The last one is 24:00, the midnight that ends the day.
pub type Minute = Int where 0 <= it <= minutes_in_day

// Reads a time such as 6:30 or 06:30:15, and drops its seconds.
pub fn parse_minute(text: Str) -> Minute? {
  parts = text.split(':').list()
  if parts.size is not 2..=3 or parts[0].size > 2 { return none }
  for part in parts[1..] {
    if part.size != 2 or (try part.parse_digits(10)) >= 60 { return none }
  }

  Minute.of((try parts[0].parse_digits(10)) * 60 + (try parts[1].parse_digits(10)))
}

pub fn minute_text(minute: Int) -> Text {
  "{(minute / 60).zero_pad(2)}:{(minute % 60).zero_pad(2)}"
}

pub fn second_text(second: Int) -> Text { "{minute_text(second / 60)}:{(second % 60).zero_pad(2)}" }

expect parse_minute("6:30") == 390
expect parse_minute("06:30:59") == 390
expect second_text(3725) == "01:02:05"

test "what isn't a time of day is refused" {
  expect parse_minute(each("", "6", "6:3", "6:60", "24:01", "-1:00", ":30", "6:30:x")) is none
}

test "a time reads back as it's written" (minute: Minute) {
  expect parse_minute(minute_text(minute)) == minute
}
