import ./fixtures

fn at(minute: Minute, top: Speed?, bottom: Speed?) -> Reading {
  Reading { minute, speeds: [top, bottom] }
}

fn measured(readings: List<Reading>) -> Currents { Currents([200, 1000], readings) }

fn unknown(currents: Currents) -> List<(Int, Int)> {
  currents.unknown_periods().map(period => (period.from, period.to))
}

test "speeds are blended between readings and between sensors" {
  currents = measured([at(60, 100, 20), at(70, 200, -60)])
  expect currents.speed_at(60, 200) == 100
  expect currents.speed_at(65, 200) == 150
  expect currents.speed_at(60, 400) == 80
  expect currents.speed_at(65, 600) == 65
}

test "the nearest sensor stands for the water above and below them all" {
  currents = measured([at(60, 100, 20), at(70, 100, 20)])
  expect currents.speed_at(60, 0) == 100
  expect currents.speed_at(60, 3000) == 20
}

test "one missing speed makes the time on both sides of it unknown" {
  currents = measured([at(0, 1, 1), at(10, 1, 1), at(20, 1, none), at(30, 1, 1), at(40, 1, 1)])
  expect unknown(currents) == [(10, 30), (40, 1440)]
  expect currents.speed_at(15, 200) is none
  expect currents.covers(Period { from: 0, to: 10 })
  expect not currents.covers(Period { from: 0, to: 11 })
}

test "a row that the logger skipped leaves its time unknown" {
  currents = measured([at(10, 1, 1), at(20, 1, 1), at(40, 1, 1), at(51, 1, 1)])
  expect unknown(currents) == [(0, 10), (20, 40), (51, 1440)]
}

test "readings over an hour apart say nothing about the time between them" {
  expect unknown(measured([at(0, 1, 1), at(60, 1, 1)])) == [(60, 1440)]
  expect unknown(measured([at(0, 1, 1), at(61, 1, 1)])) == [(0, 1440)]
}

test "with one reading or none, the whole day is unknown" {
  expect unknown(measured([])) == [(0, 1440)]
  expect unknown(measured([at(5, 1, 1)])) == [(0, 1440)]
}

test "opposite currents don't average out to slack water" {
  currents = Currents([50, 150], [at(0, 200, -300), at(10, 200, -300)])
  expect currents.mean_speed(Period { from: 0, to: 10 }, 2) == 250
  expect currents.peak_speed() == 300
}

test "unknown minutes don't count toward the mean speed" {
  currents = measured([at(0, 200, 200), at(10, 200, 200)])
  expect currents.mean_speed(Period { from: 5, to: 20 }, 2) == 200
  expect currents.mean_speed(Period { from: 10, to: 20 }, 2) is none
}

test "a shift moves the speeds and the gaps, and doesn't add up" {
  written = measured([at(360, 100, 20), at(370, 200, -60)])
  (shift, from) = each((50, 410), (-60, 300), (7, 367), (0, 360))
  currents = written.with_shift(25).with_shift(shift)
  expect currents.speed_at(from, 200) == 100 and currents.speed_at(from + 5, 600) == 65
  expect unknown(currents) == [(0, from), (from + 10, 1440)]
}

test "nothing wraps round midnight" {
  (shift, gap) = each((50, (0, 50)), (-60, (1380, 1440)), (720, (0, 720)), (-720, (720, 1440)))
  expect unknown(fixtures.water(_ => 0).with_shift(shift)) == [gap]
}

test "a reading that's shifted out of the day is still blended with its neighbor" {
  early = measured([at(0, 100, 0), at(10, 200, 0)]).with_shift(-4)
  expect early.speed_at(0, 200) == 140 and unknown(early) == [(6, 1440)]

  late = measured([at(1430, 100, 0), at(1440, 200, 0)]).with_shift(4)
  expect late.speed_at(1439, 200) == 150 and unknown(late) == [(0, 1434)]
}
