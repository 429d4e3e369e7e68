import ../rules/currents { Speed }
import ../rules/fixtures { alone, small_clip, small_pen, water }

test "a pellet is drawn outside the net only once it's lost" (speed: Speed, after: u8) {
  shown = alone(water(_ => speed), small_pen, small_clip)
  for dot in dots_at(shown, F64(small_clip.start() + after)) {
    :wet(across, down) = dot.place else continue
    is_lost = dot.fate is some(:drifted | :uneaten)
    if across.abs() > 1.0 or down > 1.0 { expect is_lost }
  }
}

test "the sample has each fate in proportion" {
  shown = alone(water(_ => 400), small_pen, small_clip)
  picked = sample(shown.falls[0], 200)
  expect Fate.all.map(fate => picked.count(it => it.fate == fate)) == [85, 100, 15, 0]
}
