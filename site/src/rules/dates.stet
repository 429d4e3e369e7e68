// The dates in a log, which are only read to see whether one follows another.
import time { Date }

const months: List<Text> = [
  "jan", "feb", "mar", "apr", "may", "jun", "jul", "aug", "sep", "oct", "nov", "dec",
]

const not_letters_or_digits = ascii_set_where(c => c is not 'a'..='z' | '0'..='9')

// A date such as 8/1 can be read two ways, and it's enough that one of them fits.
pub fn is_day_after(earlier: Str, later: Str) -> Bool {
  [true, false].any(is_day_first => follows(earlier, later, is_day_first))
}

fn follows(earlier: Str, later: Str, is_day_first: Bool) -> Bool {
  // Dates that have no year could be in a leap year, or on either side of New Year.
  [2027, 2028].any(year => {
    read_date(earlier, is_day_first, year)?.plus_days(1) is some(next)
      and read_date(later, is_day_first, next.year) == next
  })
}

fn read_date(text: Str, is_day_first: Bool, usual_year: Int) -> Date? {
  numbers = text.lower_ascii().split_in(not_letters_or_digits).filter_map(word => number_in(word))
  (a, b, year) = match numbers {
    [year, month, day] if year > 99 => return Date.of(year, month, day)
    [a, b, year] => (a, b, if year > 99 { year } else { 2000 + year })
    [a, b] => (a, b, usual_year)
    else => return none
  }

  if is_day_first { Date.of(year, b, a) } else { Date.of(year, a, b) }
}

fn number_in(word: Str) -> Int? {
  word.parse_digits(10) else (try months.find_where(month => word.starts_with(month))) + 1
}
