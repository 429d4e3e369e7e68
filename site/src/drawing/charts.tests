import ../rules/fixtures { water }

test "in a tide that takes all the feed, a lane is never blank outside a gap" (pen: Pen, row: u8) {
  tide = water(minute => if minute == Int(row) % 145 * 10 { none } else { 5000 })
  narrow = Pen { ..pen, width: 5, spread: 0 }
  risk = drift_risk(tide, narrow)
  drawn = risk.drifting + risk.unknown
  for minute in 0..minutes_in_day {
    expect drawn.contains("M{minute - minute % risk_step} ") or not tide.is_known(minute)
  }
}

test "shifted water is drawn up to the ends of the day, and no further" {
  (shift, first_row) = each((50, "M50 0H1440v1H50zM50 1H"), (-60, "M0 0H1380v1H0zM0 1H"))
  expect speed_bands(water(_ => 0).with_shift(shift), 4)[0].starts_with(first_row)
}
