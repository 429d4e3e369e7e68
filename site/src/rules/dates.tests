// Makes up logs that may run past midnight, in the ways that people write dates.
import random { Rng }
import time { Date }
import ./day
import ./readings { parse }

type Form = undated | iso | day_first | month_first | short_year | no_year | named_month

const month_names: List<Text> = [
  "Jan", "Feb", "Mar", "Apr", "May", "Jun", "Jul", "Aug", "Sep", "Oct", "Nov", "Dec",
]

// The minute is counted from the start of 2027.
fn stamp(minute: Int, form: Form) -> Text {
  date = Date.of(2027, 1, 1)?.plus_days(minute / 1440) else panic("it's a date")
  written = match form {
    :undated => ""
    :iso => "{date}T"
    :day_first => "{date.day}/{date.month}/{date.year} "
    :month_first => "{date.month}/{date.day}/{date.year} "
    :short_year => "{date.day.zero_pad(2)}.{date.month.zero_pad(2)}.{date.year % 100} "
    :no_year => "{date.day}/{date.month} "
    :named_month => "{date.day}-{month_names[date.month - 1]}-{date.year} "
  }

  "{written}{day.minute_text(minute % 1440)}"
}

// The log often ends at a midnight. Only dates can show that whole days were skipped before it.
fn make_up_minutes(edit rng: Rng, form: Form) -> List<Int> {
  midnight = [31, 59, 365, rng.between(30, 365)][rng.below(4)] * 1440
  last = midnight + if rng.chance(0.5) { 0 } else { rng.between(-600, 600) }
  skipped = if form == :undated or rng.chance(0.6) { 0 } else { rng.between(1, 20) * 1440 }
  step = rng.between(1, 400)
  earlier = List.filled_by(rng.between(2, 8), i => last - skipped - (i + 1) * step)
  earlier.reversed() + [last]
}

test "a log is read as one day only if it is one, and then each row keeps its place" (seed: Int) {
  var rng = random.new(seed)
  for form in Form.all {
    minutes = make_up_minutes(edit rng, form)
    offsets = minutes.map(minute => minute - minutes[0] / 1440 * 1440)
    is_newest_first = rng.chance(0.3)
    rows = minutes.map(minute => "{stamp(minute, form)},1")
    text = "t,2 m\n{(if is_newest_first { rows.reversed() } else { rows }).join("\n")}"
    found: List<Int>? = parse(text, :centimeters).readings.map(it => Int(it.minute)) catch _ {
      none
    }

    // Only a last row may be the next day's midnight.
    is_one_day = offsets.all(offset => offset < 1440 or (offset == 1440 and not is_newest_first))
    expect found == if is_one_day { some(offsets) } else { none }
  }
}

test "the day after is found across a leap day, and in words" {
  (earlier, later) = each(
    ("28/2", "29/2"),
    ("29/2", "1/3"),
    ("2028/02/29", "2028/03/01"),
    ("Fri January 8, 2027", "Sat January 9, 2027"),
  )
  expect is_day_after(earlier, later) and not is_day_after(later, earlier)
}

test "a date that's later still, or can't be read, isn't the day after" {
  (earlier, later) = each(("28/2/2028", "1/3/2028"), ("8/1/27", "9/1/28"), ("", "9/1"), ("a", "b"))
  expect not is_day_after(earlier, later)
}

test "no date follows itself, however oddly it's written" (text: Text, a: Int, b: Int, c: Int) {
  for date in [text, "{a}/{b}", "{a}/{b}/{c}"] { expect not is_day_after(date, date) }
}
