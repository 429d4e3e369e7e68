fn at(minute: Minute, top: Speed?, bottom: Speed?) -> Reading {
  Reading { minute, speeds: [top, bottom] }
}

fn measured(readings: List<Reading>) -> Currents { Currents([200, 1000], readings) }

fn unknown(currents: Currents) -> List<(Int, Int)> {
  currents.unknown_periods().map(period => (period.from, period.to))
}

test "speeds are blended between readings and between sensors" {
  currents = measured([at(60, 100, 20), at(70, 200, -60)])
  expect currents.speed_at(60, 200) == 100
  expect currents.speed_at(65, 200) == 150
  expect currents.speed_at(60, 400) == 80
  expect currents.speed_at(65, 600) == 65
}

test "the nearest sensor stands for the water above and below them all" {
  currents = measured([at(60, 100, 20), at(70, 100, 20)])
  expect currents.speed_at(60, 0) == 100
  expect currents.speed_at(60, 3000) == 20
}

test "one missing speed makes the time on both sides of it unknown" {
  currents = measured([at(0, 1, 1), at(10, 1, 1), at(20, 1, none), at(30, 1, 1), at(40, 1, 1)])
  expect unknown(currents) == [(10, 30), (40, 1440)]
  expect currents.speed_at(15, 200) is none
  expect currents.covers(Period { from: 0, to: 10 })
  expect not currents.covers(Period { from: 0, to: 11 })
}

test "a row that the logger skipped leaves its time unknown" {
  currents = measured([at(10, 1, 1), at(20, 1, 1), at(40, 1, 1), at(51, 1, 1)])
  expect unknown(currents) == [(0, 10), (20, 40), (51, 1440)]
}

test "readings over an hour apart say nothing about the time between them" {
  expect unknown(measured([at(0, 1, 1), at(60, 1, 1)])) == [(60, 1440)]
  expect unknown(measured([at(0, 1, 1), at(61, 1, 1)])) == [(0, 1440)]
}

test "with one reading or none, the whole day is unknown" {
  expect unknown(measured([])) == [(0, 1440)]
  expect unknown(measured([at(5, 1, 1)])) == [(0, 1440)]
}

test "opposite currents don't average out to slack water" {
  currents = Currents([50, 150], [at(0, 200, -300), at(10, 200, -300)])
  expect currents.mean_speed(Period { from: 0, to: 10 }, 2) == 250
  expect currents.peak_speed() == 300
}

test "unknown minutes don't count toward the mean speed" {
  currents = measured([at(0, 200, 200), at(10, 200, 200)])
  expect currents.mean_speed(Period { from: 5, to: 20 }, 2) == 200
  expect currents.mean_speed(Period { from: 10, to: 20 }, 2) is none
}
