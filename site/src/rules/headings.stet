// What the words in a column's heading say about its depth and its speeds.
import unicode

const not_letters = ascii_set_where(c => c is not 'a'..='z')

// These stand for feet, inches or a sensor's number. A mark outside ASCII is read as a word.
const other_marks = ascii_set("'\"`#")

// What else a logger records at each depth.
const measure_words: List<Text> = [
  "temp", "temperature", "dir", "direction", "bearing", "heading", "deg", "degrees", "oxygen",
  "salinity", "pressure",
]

// An instrument on the seabed may count upward, and the page can't know how deep the site is.
const height_words: List<Text> = ["above", "height", "seabed", "bottom"]

// The units of speed that a heading names, and the words that are left.
data Words { units: List<Text> = [], others: List<Text> = [] }

// Each is written as the menu has it, such as cm/s.
pub fn speed_units(heading: Str) -> List<Text> { read_words(heading).units }

pub fn names_other_measure(heading: Str) -> Bool {
  heading.contains("°") or heading.has('%') or has_any_word(heading, measure_words)
}

pub fn names_height(heading: Str) -> Bool { has_any_word(heading, height_words) }

// Anything but a letter ends a word here, even a dash that's outside ASCII.
fn has_any_word(heading: Str, words: [Text]) -> Bool {
  unicode
    .split_where(heading, c => not unicode.is_letter(c))
    .any(word => words.has(word.lower_ascii()))
}

// Whether the number between these two texts is a depth in meters. Unless meters come right after
// it, any other word or mark could make it feet, or the number of a sensor.
pub fn means_meters(before: Str, after: Str) -> Bool {
  following = read_words(after).others
  words = read_words(before).others + following
  if words.any(word => length_in(word) is some(length) and length != "m") { return false }
  if following.first() is some(word) and length_in(word) == "m" { return true }
  words.all(word => word == "depth" or length_in(word) == "m")
    and "{before}{after}".bytes.find_in(other_marks) is none
}

fn read_words(text: Str) -> Words {
  lower = text.lower_ascii().replace("\u{a0}", " ")
  words = lower.split_in(not_letters).filter(word => word is not "" | "per")
  var found = Words {}, at = 0
  while at < words.size {
    if length_in(words[at]) is some(length) and time_in(words.get(at + 1) else "") is some(time) {
      found.units.push("{length}/{time}")
      at += 2
    } else {
      if speed_in(words[at]) is some(unit) {
        found.units.push(unit)
      } else {
        found.others.push(words[at])
      }

      at += 1
    }
  }

  found
}

fn length_in(word: Str) -> Text? {
  match word {
    "m" | "meter" | "meters" | "metre" | "metres" => "m"
    "cm" | "centimeters" | "centimetres" => "cm"
    "mm" | "millimeters" | "millimetres" => "mm"
    "dm" | "km" | "ft" | "feet" => word
    else => none
  }
}

fn time_in(word: Str) -> Text? {
  match word {
    "s" | "s⁻¹" | "sec" | "second" => "s"
    "min" | "minute" | "h" | "hr" | "hour" => word
    else => none
  }
}

fn speed_in(word: Str) -> Text? {
  match word {
    "kn" | "kt" | "kts" | "knot" | "knots" => "knots"
    "mps" => "m/s"
    "cmps" => "cm/s"
    "mmps" | "fps" | "mph" | "kph" => word
    else => none
  }
}
