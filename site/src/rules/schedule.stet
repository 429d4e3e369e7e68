// The plan as a list for whoever runs the blower.
import csv
import fields
import ./currents { Shift, shift_text }
import ./day
import ./forecast { Forecast }
import ./ledger
import ./starts { Note }

pub type Kilograms = Decimal(1)

// Where the readings came from.
pub type Source = measured | sample

pub data Row {
  id: Int,
  start: Text,
  pen: Text,
  rate: Int,
  pulses: Int,
  pulse: Int,
  pause: Int,
  cleared: Text,
  sent: Kilograms,
  eaten: Kilograms,
  lost: Kilograms,
  current: Text,
  notes: Text,
}

pub Row is fields.Fields

// Each column's field and heading.
pub const columns: List<(Text, Text)> = [
  ("start", "Start"),
  ("pen", "Pen"),
  ("rate", "Rate (g/s)"),
  ("pulses", "Pulses"),
  ("pulse", "Pulse (s)"),
  ("pause", "Pause (s)"),
  ("cleared", "Pipe clear"),
  ("sent", "Sent (kg)"),
  ("eaten", "Eaten (kg)"),
  ("lost", "Lost (kg)"),
  ("current", "Current"),
  ("notes", "Notes"),
]

pub fn row(planned: Forecast, source: Source, shift: Shift, notes: [Note]) -> Row {
  claim result.eaten.units + result.lost.units == result.sent.units
  claim result.sent.units == (planned.clip.grams() + 50) / 100
  claim if source == :sample { result.current == "sample" or result.current == "unknown" }

  clip = planned.clip
  outcome = planned.outcome()
  tenths = outcome.in_units(ledger.kilogram / 10)
  Row {
    id: clip.id,
    start: day.minute_text(clip.minute),
    pen: planned.pen.name,
    rate: clip.rate,
    pulses: clip.pulses,
    pulse: clip.pulse_seconds,
    pause: clip.pause_seconds,
    cleared: day.second_text(planned.cleared_at()),
    sent: Kilograms.units(tenths.total()),
    eaten: Kilograms.units(tenths.eaten),
    lost: Kilograms.units(tenths.lost()),
    current: if outcome.unknown > 0 { "unknown" } else { source_text(source, shift) },
    notes: starts.notes_text(notes),
  }
}

fn source_text(source: Source, shift: Shift) -> Text {
  if source == :measured and shift != 0 { "measured {shift_text(shift)}" } else { source.name }
}

pub fn to_csv(rows: [Row]) -> Text {
  var writer = csv.Writer.for_people(',')
  writer.write_row(columns.map(((_, heading)) => heading))
  for it in rows {
    writer.write_row([
      it.start,
      it.pen,
      "{it.rate}",
      "{it.pulses}",
      "{it.pulse}",
      "{it.pause}",
      it.cleared,
      "{it.sent}",
      "{it.eaten}",
      "{it.lost}",
      it.current,
      it.notes,
    ])
  }

  // Without the byte-order mark, Excel garbles a name such as Ytterøya.
  "\u{feff}{writer.take_text()}"
}
