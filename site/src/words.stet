// How the page writes its figures.
import ./rules/day
import ./rules/fall { Fate }
import ./rules/ledger { Ledger, gram, kilogram }
import ./rules/pen { Pen }
import ./rules/plan { Plan, Refusal }

const tenth_of_kilogram = 100 * gram

// A ledger's figures for `kilograms`, rounded so that they add up.
pub fn in_tenths(account: Ledger) -> Ledger { account.in_units(tenth_of_kilogram) }

// By how much the rounded loss would fall, if this many more milligrams were eaten.
pub fn tenths_saved(account: Ledger, saving: Int) -> Int {
  in_tenths(Ledger { eaten: account.eaten + saving }).eaten - in_tenths(account).eaten
}

pub fn kilograms(tenths: Int) -> Text { "{(tenths / 10).with_commas()}.{tenths % 10} kg" }

pub fn grams(count: Int) -> Text { "{count.with_commas()} g" }

pub fn percent_lost(account: Ledger) -> Text { percent(account.lost(), account.total()) }

pub fn percent(part: Int, whole: Int) -> Text {
  if whole == 0 { "0%" } else { "{(part * 100 + whole / 2) / whole}%" }
}

pub fn speed(millimeters_a_second: Int) -> Text { "{(millimeters_a_second.abs() + 5) / 10} cm/s" }

pub fn minutes(from: Int, to: Int) -> Text { "{day.minute_text(from)}–{day.minute_text(to)}" }

pub table fate_name(fate: Fate) -> Str {
  :eaten   => "eaten"
  :drifted => "drifts out"
  :uneaten => "sinks past"
  :unknown => "unknown"
}

// No water can be said to be slacker than water that isn't known.
pub fn moves(to_slacker: Int, from_gaps: Int) -> Text {
  var parts = List<Text>()
  if to_slacker > 0 {
    parts.push("{to_slacker.with_noun("clip", "clips")} to slacker water")
  }

  if from_gaps > 0 {
    parts.push("{from_gaps.with_noun("clip", "clips")} out of unknown water")
  }

  "Moved {parts.join(", and ")}."
}

// It's none if the pen's fish eat their ration. Feed in unknown water may have been eaten too.
pub fn shortfall(pen: Pen, outcome: Ledger) -> Text? {
  missing = pen.ration * kilogram - outcome.eaten
  if missing <= 0 { return none }
  tenths = pen.ration * 10 - in_tenths(outcome).eaten
  if tenths == 0 { return "{pen.name} is less than 0.1 kg short." }
  "{pen.name} is {if outcome.unknown > 0 { "up to " } else { "" }}{kilograms(tenths)} short."
}

pub fn refusal(plan: Plan, why: Refusal) -> Text {
  match why {
    :blower_busy(other) =>
      "{plan.pens[other.pen].name} has the blower from {day.minute_text(other.minute)}"
        + " until its pipe clears at {day.second_text(plan.cleared_at(other))}."
    :past_midnight => "The pipe has to be clear by midnight."
    :no_such_pen => "That pen has been removed."
    :name_taken => "Another pen has that name."
  }
}

expect kilograms(12_345) == "1,234.5 kg"
expect tenths_saved(Ledger { eaten: 40 * gram, drifted: 960 * gram }, 120 * gram) == 2
expect speed(-255) == "26 cm/s"

test "a pen that's short at all is named" {
  (outcome, expected) = each<(Ledger, Text?)>(
    (Ledger { eaten: 80 * kilogram }, none),
    (Ledger { eaten: 80 * kilogram - 1 }, some("A is less than 0.1 kg short.")),
    (Ledger { eaten: 39_940 * gram, drifted: kilogram }, some("A is 40.1 kg short.")),
    (Ledger { unknown: kilogram }, some("A is up to 80.0 kg short.")),
  )
  expect shortfall(Pen { name: "A", ration: 80 }, outcome) == expected
}
